// Whether a reader would see a difference between two wordings, which is what makes a correction.
import ./blanks { is_unseen, without_unseen }
import ./formatting { LineKind, Span, Style }
import ./wording { Wording }

// An unseen character counts as nothing, but can break a heading or a link, so the texts are also
// tried without those.
pub fn are_drawn_alike(one: Wording, other: Wording) -> Bool {
  title_as_seen(one.title) == title_as_seen(other.title)
    and (body_as_seen(one.body) == body_as_seen(other.body)
      or body_as_seen(without_unseen(one.body)) == body_as_seen(without_unseen(other.body)))
}

// One thing that a reader sees on a line. Each piece of code is drawn in a box of its own.
type Seen = character(Char, Style) | code_box

fn title_as_seen(title: Str) -> List<Seen> { line_as_seen([Span { style: :plain, text: title }]) }

fn body_as_seen(body: Str) -> List<(LineKind, List<List<Seen>>)> {
  formatting.blocks(body).map(block => {
    is_heading = block.kind is :heading
    (
      block.kind,
      block.lines.map(line => line_as_seen(formatting.spans(line), is_heading: is_heading)),
    )
  })
}

// A browser draws a run of spaces as one, and none at the ends of a line. Bold doesn't show on a
// space, or in a heading.
fn line_as_seen(spans: [Span], is_heading: Bool = false) -> List<Seen> {
  var seen = List<Seen>(), follows_gap = true
  for span in spans {
    if span.style is :code { seen.push(:code_box) }
    for c in span.text.chars {
      is_gap = c is ' ' | '\t' | '\r' | '\n'
      if is_unseen(c) or (is_gap and follows_gap) { continue }
      style = if span.style is :bold and (is_heading or c.is_space()) { :plain } else { span.style }
      seen.push(:character(if is_gap { ' ' } else { c }, style))
      follows_gap = is_gap
    }
  }

  // Any other kind of space only shows at the end if it's in a box.
  while seen.last() is some(:character(c, style))
      and (c == ' ' or (c.is_space() and style != :code)) {
    _ = seen.pop()
  }

  seen
}
