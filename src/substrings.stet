// Lemmas about one text being part of another.

pub proof fn still_contains(text: [u8], more: [u8], part: [u8]) {
  require text.contains(part)
  claim (text + more).contains(part)
  prove every at in 0..text.size + 1 {
    if appears_at(text, part, at) { appears_at(text + more, part, at) }
  }
}

pub proof fn contains_what_part_does(text: [u8], part: [u8], inner: [u8]) {
  require text.contains(part), part.contains(inner)
  claim text.contains(inner)
  prove every i in 0..text.size + 1 {
    every j in 0..part.size + 1 {
      if appears_at(text, part, i) and appears_at(part, inner, j) { appears_at(text, inner, i + j) }
    }
  }
}
