// Decides how much can be said within a length, and in which wording.

// Ways to say one thing, from the most to the least preferred.
pub type Wordings = List<Text> where it.size > 0

// A place in a text, which sorts as the number of a section does, such as 3.2.1.
pub type Position = (Int, Int, Int)

// Sentences are told in order of `position`, whatever their rank.
pub data Sentence { wordings: Wordings, position: Position }

// The required sentences take this many characters at their shortest.
pub data TooLong { needed: Int }

data Chosen { text: Text, position: Position }

// Joins all the required sentences, and as many optional ones as fit in `limit` characters. Both
// lists are in order of rank. A sentence gets the first of its wordings that there's room for.
// Nothing optional is added unless the `top` sentences of highest rank are told in full.
pub fn fit(
  required: [Sentence],
  top: Size,
  optional: [Sentence],
  separator: Str,
  limit: Size,
) -> Text {
  require top <= required.size
  claim if succeeds { result.char_count() <= limit }
  claim if succeeds {
    every sentence in required {
      any text in sentence.wordings { result.contains(text) }
    }
  }

  claim if succeeds {
    any told: List<Text> {
      result == told.join(separator)
        and is_selection(told, required, top, optional)
        and skips_none(told, required, optional)
    }
  }

  claim fails == (least_width(required, separator.char_count()) - separator.char_count() > limit)

  separator_width = separator.char_count()
  needed = required.sum(sentence => shortest(sentence.wordings).char_count() + separator_width)
    - separator_width
  if needed > limit { fail TooLong { needed } }

  var room = limit - needed, chosen = List<Chosen>()
  for at, sentence in required {
    invariant chosen.size == at and room >= 0
    invariant room + width(chosen, separator_width) + least_width(required[at..], separator_width)
      == limit + separator_width
    invariant every i in 0..at { required[i].wordings.has(chosen[i].text) }

    room += shortest(sentence.wordings).char_count()
    text = first_within(sentence.wordings, room) else panic("its shortest wording has room")
    room -= text.char_count()
    chosen.push(Chosen { text, position: sentence.position })
  }

  // Otherwise a text could say where the air is fair, but not where it's worst.
  is_top_shortened = any i in 0..top { chosen[i].text != required[i].wordings[0] }
  spec var added = 0
  for at, sentence in optional {
    invariant added == at and chosen.size == required.size + added
    invariant every i in 0..added { optional[i].wordings.has(chosen[required.size + i].text) }
    invariant chosen.size >= required.size and room >= 0
    invariant room + width(chosen, separator_width) == limit + separator_width
    invariant every i in 0..required.size { required[i].wordings.has(chosen[i].text) }
    invariant every each in chosen { offers(required, each.text) or offers(optional, each.text) }
    invariant if is_top_shortened {
      chosen.size == required.size
    } else {
      every i in 0..top { chosen[i].text == required[i].wordings[0] }
    }

    if is_top_shortened { break }

    // Going on to a shorter sentence would keep a lesser point in place of this one.
    text = first_within(sentence.wordings, room - separator_width) else break
    room -= text.char_count() + separator_width
    chosen.push(Chosen { text, position: sentence.position })
    spec added += 1
  }

  prove every sentence in optional[..added] {
    any each in chosen { sentence.wordings.has(each.text) }
  }

  prove every each in chosen {
    offers(required, each.text) or offers(optional[..added], each.text)
  }

  prove if is_top_shortened {
    every each in chosen { offers(required, each.text) }
  }

  chosen.sort_by(each => each.position)
  spec texts = chosen.map(each => each.text)
  prove if is_top_shortened {
    every text in texts { offers(required, text) }
  }

  prove if not is_top_shortened { has_in_full(texts, required, top) }
  prove is_selection(texts, required, top, optional)
  prove tells_just(texts, required, optional[..added])
  join(chosen, separator)
}

// What's told has a wording of each required sentence, and nothing that wasn't offered. It has
// nothing optional unless the `top` sentences of highest rank are in their first wordings.
pub spec fn is_selection(
  told: [Text],
  required: [Sentence],
  top: Int,
  optional: [Sentence],
) -> Bool {
  every sentence in required {
    any text in told { sentence.wordings.has(text) }
  }
    and every text in told { offers(required, text) or offers(optional, text) }
    and (has_in_full(told, required, top) or every text in told { offers(required, text) })
}

spec fn has_in_full(told: [Text], required: [Sentence], top: Int) -> Bool {
  every at, sentence in required {
    if at < top { told.has(sentence.wordings[0]) }
  }
}

// An optional sentence is told only if all those of higher rank are.
spec fn skips_none(told: [Text], required: [Sentence], optional: [Sentence]) -> Bool {
  any count in 0..=optional.size { tells_just(told, required, optional[..count]) }
}

spec fn tells_just(told: [Text], required: [Sentence], added: [Sentence]) -> Bool {
  every sentence in added {
    any text in told { sentence.wordings.has(text) }
  } and every text in told { offers(required, text) or offers(added, text) }
}

spec fn offers(sentences: [Sentence], text: Text) -> Bool {
  any sentence in sentences { sentence.wordings.has(text) }
}

fn shortest(wordings: Wordings) -> Text {
  claim wordings.has(result)
  claim every text in wordings { result.char_count() <= text.char_count() }

  wordings.min_by(text => text.char_count()) else panic("there's always a wording")
}

fn first_within(wordings: Wordings, room: Int) -> Text? {
  wordings.first_where(text => text.char_count() <= room)
}

fn join(chosen: [Chosen], separator: Str) -> Text {
  claim if chosen.is_empty() {
    result.is_empty()
  } else {
    result.char_count() + separator.char_count() == width(chosen, separator.char_count())
  }

  claim every each in chosen { result.contains(each.text) }
  claim result == chosen.map(each => each.text).join(separator)

  var joined = ""
  for at, each in chosen {
    if at > 0 { joined.add(separator) }
    spec middle = joined
    joined.add(each.text)
    prove appears_at(joined, each.text, middle.size)
  }

  joined
}

// The characters that these take up, with a separator after each.
spec fn width(chosen: [Chosen], separator_width: Int) -> Int {
  chosen.sum(each => each.text.char_count() + separator_width)
}

spec fn least_width(sentences: [Sentence], separator_width: Int) -> Int {
  sentences.sum(sentence => shortest(sentence.wordings).char_count() + separator_width)
}
