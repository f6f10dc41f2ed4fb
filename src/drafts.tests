// Edits a setup's JSON for a test.
import json { Json }
import ./template { Name }

pub const beijing: Str = embed "../examples/beijing.json"
pub const beijing_in_chinese: Str = embed "../examples/beijing-zh.json"

// A setup that may not be valid. Its methods take a path of names and positions, such as
// "message.opening.0".
pub type Draft { tree: json.Tree }

pub data Region { name: Text, districts: List<Name> }

pub Region is Json

pub fn Draft.new(text: Str) -> Draft { Draft { tree: json.parse(text).tree() } }

pub fn Draft.text(self) -> Text { @tree.json() }

// Replaces the value at this path, or adds it as a new field.
pub fn Draft.set<T: Json>(edit self, path: Str, value: T) {
  expect @tree.put_at(path.split('.').list(), tree_of(value))
}

// Adds an item to the list at this path, which may be a new field.
pub fn Draft.push<T: Json>(edit self, path: Str, item: T) {
  expect @tree.push_at(path.split('.').list(), tree_of(item))
}

pub fn Draft.remove(edit self, path: Str) {
  expect @tree.remove_at(path.split('.').list()) is not none
}

// Returns Beijing's setup with no alerts, and none of their phrases.
pub fn without_alerts() -> Draft {
  var draft = Draft(beijing)
  draft.remove("alerts")
  for style in ["bulletin", "radio", "message"] {
    draft.remove("{style}.alert")
    draft.remove("{style}.advice")
  }

  draft
}

fn tree_of<T: Json>(value: T) -> json.Tree { json.parse(json.encode(value)).tree() }
