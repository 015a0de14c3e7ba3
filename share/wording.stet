// What people write. A form shows the message that follows each `where`.
import json { Json }
import unicode
import ./formatting { LineKind, Span, Style }

pub type Title = Text
  where not it.is_blank() and it.char_count() <= 120, "Enter a title of up to 120 characters."

pub type Body = Text
  where not it.is_blank() and it.char_count() <= 20_000,
    "Write the page, in up to 20,000 characters."

pub type Topic = Text
  where not it.is_blank() and it.char_count() <= 40, "Enter a topic of up to 40 characters."

// Those three types have to fit what's already saved. So it's the mutations that refuse one that
// `looks_blank`, in the same words, which a `where` can't take from a constant.
pub const title_needed = "Enter a title of up to 120 characters."
pub const body_needed = "Write the page, in up to 20,000 characters."
pub const topic_needed = "Enter a topic of up to 40 characters."

// A topic's name as a form sends it, before it's `tidied`.
pub type TypedTopic = Text
  where not it.is_blank() and tidied(it).char_count() <= 40, "Enter a topic of up to 40 characters."

// A typed name with no unseen characters, and one plain space between its words.
pub fn tidied(name: Str) -> Text { unicode.words(without_unseen(name)).join(" ") }

// Every spelling of a topic has the same key. This doesn't tidy, since look-alikes that an earlier
// release saved stay apart, each with its own keepers.
pub fn topic_key(topic: Str) -> Text { unicode.name_key(topic) }

pub type Note = Text where it.char_count() <= 500, "Keep the note to 500 characters."

pub type Reason = Text
  where not looks_blank(it) and it.char_count() <= 500,
    "Say what seems wrong, in up to 500 characters."

// The part of a page that a checker vouches for.
pub data Wording { title: Title, body: Body }

pub Wording is Json

// Unlike `is_blank`, this also sees through soft hyphens and direction marks.
pub fn looks_blank(text: Str) -> Bool {
  claim if text.is_blank() { result }

  for c in text.chars {
    is_joiner = c is '\u{200c}' | '\u{200d}'  // These only show in how their neighbors are drawn.
    if not (c.is_space() or is_unseen(c) or is_joiner) { return false }
  }

  true
}

fn is_unseen(c: Char) -> Bool {
  c is '\u{ad}' | '\u{200b}' | '\u{200e}' | '\u{200f}' | '\u{2060}' | '\u{feff}'
}

fn without_unseen(text: Str) -> Text {
  var kept = ""
  for c in text.chars {
    if not is_unseen(c) { kept.push_char(c) }
  }

  kept
}

// Whether the two would be drawn alike. An unseen character counts as nothing, but can break a
// heading or a link, so the texts are also tried without those.
pub fn Wording.reads_like(self, other: Wording) -> Bool {
  title_as_seen(@title) == title_as_seen(other.title)
    and (body_as_seen(@body) == body_as_seen(other.body)
      or body_as_seen(without_unseen(@body)) == body_as_seen(without_unseen(other.body)))
}

// One thing that a reader sees on a line. Each piece of code is drawn in a box of its own.
type Seen = character(Char, Style) | code_box

fn title_as_seen(title: Str) -> List<Seen> { line_as_seen([Span { style: :plain, text: title }]) }

fn body_as_seen(body: Str) -> List<(LineKind, List<List<Seen>>)> {
  formatting.blocks(body).map(block => {
    is_heading = block.kind is :heading
    (
      block.kind,
      block.lines.map(line => line_as_seen(formatting.spans(line), is_heading: is_heading)),
    )
  })
}

// A browser draws a run of spaces as one, and none at the ends of a line. Bold doesn't show on a
// space, or in a heading.
fn line_as_seen(spans: [Span], is_heading: Bool = false) -> List<Seen> {
  var seen = List<Seen>(), follows_gap = true
  for span in spans {
    if span.style is :code { seen.push(:code_box) }
    for c in span.text.chars {
      is_gap = c is ' ' | '\t' | '\r' | '\n'
      if is_unseen(c) or (is_gap and follows_gap) { continue }
      style = if span.style is :bold and (is_heading or c.is_space()) { :plain } else { span.style }
      seen.push(:character(if is_gap { ' ' } else { c }, style))
      follows_gap = is_gap
    }
  }

  // Any other kind of space only shows at the end if it's in a box.
  while seen.last() is some(:character(c, style))
      and (c == ' ' or (c.is_space() and style != :code)) {
    _ = seen.pop()
  }

  seen
}
