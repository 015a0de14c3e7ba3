// What people write. A form shows the message that follows each `where`.
import json { Json }
import unicode

pub type Title = Text
  where not it.is_blank() and it.char_count() <= 120, "Enter a title of up to 120 characters."

pub type Body = Text
  where not it.is_blank() and it.char_count() <= 20_000,
    "Write the page, in up to 20,000 characters."

pub type Topic = Text
  where not it.is_blank() and it.char_count() <= 40, "Enter a topic of up to 40 characters."

// Those three types have to fit what's already saved. So it's the mutations that refuse one that
// `looks_blank`, in the same words, which a `where` can't take from a constant.
pub const title_needed = "Enter a title of up to 120 characters."
pub const body_needed = "Write the page, in up to 20,000 characters."
pub const topic_needed = "Enter a topic of up to 40 characters."

// Every spelling of a topic has the same key.
pub fn topic_key(topic: Str) -> Text { unicode.name_key(topic) }

pub type Note = Text where it.char_count() <= 500, "Keep the note to 500 characters."

pub type Reason = Text
  where not looks_blank(it) and it.char_count() <= 500,
    "Say what seems wrong, in up to 500 characters."

// The part of a page that a checker vouches for.
pub data Wording { title: Title, body: Body }

pub Wording is Json

// Unlike `is_blank`, this also sees through soft hyphens and direction marks.
pub fn looks_blank(text: Str) -> Bool {
  for c in text.chars {
    is_joiner = c is '\u{200c}' | '\u{200d}'  // These only show in how their neighbors are drawn.
    if not (c.is_space() or is_unseen(c) or is_joiner) { return false }
  }

  true
}

fn is_unseen(c: Char) -> Bool {
  c is '\u{ad}' | '\u{200b}' | '\u{200e}' | '\u{200f}' | '\u{2060}' | '\u{feff}'
}

fn without_unseen(text: Str) -> Text {
  var kept = ""
  for c in text.chars {
    if not is_unseen(c) { kept.push_char(c) }
  }

  kept
}

// Whether the two differ at most in characters, spaces and blank lines that a reader can't see.
pub fn Wording.reads_like(self, other: Wording) -> Bool {
  as_shown(@title) == as_shown(other.title) and as_shown(@body) == as_shown(other.body)
}

// A run of spaces is shown as one, and so is a run of blank lines. Neither shows at an end.
fn as_shown(text: Str) -> Text {
  var shown = "", follows_gap = false
  for line in without_unseen(text).lines() {
    if line.is_blank() {
      follows_gap = true
      continue
    }

    if not shown.is_empty() {
      shown.add(if follows_gap { "\n\n" } else { "\n" })
    }

    (written, _) = unicode.split_suffix_where(line, c => c.is_space())
    shown.add(written.words().list().join(" "))
    follows_gap = false
  }

  shown
}
