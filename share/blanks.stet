// What counts as nothing, because a reader can't see it.

// Unlike `is_blank`, this also sees through soft hyphens and direction marks.
pub fn looks_blank(text: Str) -> Bool {
  claim if text.is_blank() { result }

  for c in text.chars {
    is_joiner = c is '\u{200c}' | '\u{200d}'  // These only show in how their neighbors are drawn.
    if not (c.is_space() or is_unseen(c) or is_joiner) { return false }
  }

  true
}

pub fn is_unseen(c: Char) -> Bool {
  c is '\u{ad}' | '\u{200b}' | '\u{200e}' | '\u{200f}' | '\u{2060}' | '\u{feff}'
}

pub fn without_unseen(text: Str) -> Text {
  var kept = ""
  for c in text.chars {
    if not is_unseen(c) { kept.push_char(c) }
  }

  kept
}
