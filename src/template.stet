// The forecasters' phrases, in which a slot such as {band} stands for words that are filled in.

// Text that's safe to put in one line of a bulletin.
pub type Words = Text where is_printable(it), "can't have control characters"
pub type Name = Words where not it.is_blank(), "can't be blank"

pub fn is_printable(text: Str) -> Bool { not text.chars.any(char => char.is_unsafe_to_print()) }

pub type Slot = band | alert | places | when | day | part | hour | weekday | date | month

type Piece = words(Text) | slot(Slot)

pub type Template { pieces: List<Piece> }

pub Template is Shown {
  fn text(self) -> Text { @fill(slot => "\{{slot.name}}") }
}

pub Template is FromText {
  misfit = "must be one line of words, with braces only around the name of a slot"

  fn read(text: Str) -> Template? {
    if text.is_blank() or not is_printable(text) { return none }
    var pieces = List<Piece>(), rest = text
    loop {
      (words, opened) = rest.cut('{')
      if words.has('}') { return none }
      pieces.push(:words(words))
      (name, closed) = (opened else break).cut('}')
      pieces.push(:slot(try Slot.from_name(name)))
      rest = try closed
    }

    Template { pieces }
  }
}

pub fn Template.has(self, slot: Slot) -> Bool { @pieces.has(:slot(slot)) }

// Returns true if the template has every slot in `needed`, and any others are in `optional`.
pub fn Template.takes(self, needed: [Slot], optional: [Slot] = []) -> Bool {
  Slot.all.all(slot => optional.has(slot) or @has(slot) == needed.has(slot))
}

pub fn Template.fill(self, words_for: fn(Slot) -> Text) -> Text {
  var filled = ""
  for piece in @pieces {
    match piece {
      :words(words) => filled.add(words)
      :slot(slot) => filled.add(words_for(slot))
    }
  }

  filled
}

// Fills in the template of a sentence. `name` is that of its band or its alert.
pub fn Template.say(self, name: Str, places: Str, when: Str) -> Text {
  claim result == @say_spec(name, places, when)
  claim if @has(:band) or @has(:alert) { result.contains(name) }

  @fill(slot => match slot {
    :band | :alert => name
    :places => places
    else => when
  })
}

// What the template reads as, once each slot has its words.
pub spec fn Template.fill_spec(self, words_for: fn(Slot) -> [u8]) -> [u8] {
  @pieces.flat_map(piece => match piece {
    :words(words) => words.bytes
    :slot(slot) => words_for(slot)
  })
}

pub spec fn Template.say_spec(self, name: [u8], places: [u8], when: [u8]) -> [u8] {
  @fill_spec(slot => if slot is :band | :alert {
    name
  } else if slot is :places {
    places
  } else {
    when
  })
}
