// Reads the little bit of Markdown that a how-to page needs. Anything else is shown as it's typed.
import unicode
import ./blanks { looks_blank }

pub type LineKind = text | heading | step(number: Int) | bullet | note
pub data Line { kind: LineKind, text: Text }

// Neighboring lines of one kind, such as a list. Its kind is that of its first line, and a list's
// steps count on from that.
pub data Block { kind: LineKind, lines: List<Text> }

pub type Style = plain | bold | code | link
pub data Span { style: Style, text: Text }

pub fn blocks(body: Str) -> List<Block> {
  var found = List<Block>(), follows_gap = true
  for typed in body.lines() {
    if looks_blank(typed) {
      follows_gap = true
      continue
    }

    Line { kind, text } = read_line(typed.trim())
    if not follows_gap and found.last() is some(last) and continues(last, kind) {
      found[found.size - 1].lines.push(text)
    } else {
      found.push(Block { kind, lines: [text] })
    }

    follows_gap = false
  }

  found
}

fn continues(block: Block, next: LineKind) -> Bool {
  match next {
    :heading => false
    :step(number) => block.kind == :step(number - block.lines.size)
    else => block.kind == next
  }
}

fn read_line(line: Str) -> Line {
  (marker, some(rest)) = line.cut(' ') else return Line { kind: :text, text: line }
  kind = marked_by(marker) else return Line { kind: :text, text: line }
  Line { kind, text: rest.trim() }
}

fn marked_by(marker: Str) -> LineKind? {
  match marker {
    "#" | "##" | "###" => :heading
    "-" | "*" | "•" => :bullet
    ">" => :note
    else => {
      // A longer number is more likely a year or a phone extension that ends a sentence.
      number = try (try marker.strip_suffix(".")).parse_digits(10)
      if number < 100 { :step(Int(number)) } else { none }
    }
  }
}

pub fn spans(line: Str) -> List<Span> {
  between(line, "`", :code)
    .flat_map(span => if span.style is :plain { between(span.text, "**", :bold) } else { [span] })
    .flat_map(span => if span.style is :plain { with_links(span.text) } else { [span] })
    .filter(span => not span.text.is_empty())
}

// Gives `style` to what's between each pair of marks. A mark that has no partner stays in the text,
// and so does a pair round a blank.
fn between(text: Str, mark: Str, style: Style) -> List<Span> {
  var found = List<Span>(), done = 0
  for pair in places_of(mark, text).chunks(2) {
    [opening, closing] = pair else break
    inside = text[opening + mark.size..closing]
    if looks_blank(inside) { continue }
    found.push(plain(text[done..opening]))
    found.push(Span { style, text: inside })
    done = closing + mark.size
  }

  found.push(plain(text[done..]))
  found
}

// A longer or shorter run of a mark's character isn't that mark.
fn places_of(mark: Str, text: Str) -> List<Int> {
  var places = List<Int>(), run_start = 0
  for at in 0..=text.size {
    if at < text.size and text[at] == mark[0] { continue }
    if at - run_start == mark.size { places.push(run_start) }
    run_start = at + 1
  }

  places
}

fn with_links(text: Str) -> List<Span> {
  var found = List<Span>(), rest = text
  while ["https://", "http://"].filter_map(scheme => rest.find_bytes(scheme)).min() is some(start) {
    address = leading_address(rest[start..])
    found.push(plain(rest[..start]))
    found.push(Span { style: :link, text: address })
    rest = rest[start + address.size..]
  }

  found.push(plain(rest))
  found
}

// Punctuation after an address belongs to the sentence, and so does a bracket that it didn't open.
fn leading_address(text: Str) -> Str {
  (word, _) = unicode.split_prefix_where(text.cut_text("**").0, c => not ends_address(c))
  unopened = word.bytes.count(c => c is ')' | ']') - word.bytes.count(c => c is '(' | '[')
  var address = without_punctuation(word)
  for _ in 0..unopened {
    inside = (address.strip_suffix(")") else address.strip_suffix("]")) else break
    address = without_punctuation(inside)
  }

  address
}

fn ends_address(c: Char) -> Bool {
  c.is_space() or c is '`' | '<' | '>' | '"' | '“' | '”' | '«' | '»' | '。'
}

fn without_punctuation(text: Str) -> Str {
  unicode.split_suffix_where(text, c => c is '.' | ',' | ';' | ':' | '!' | '?' | '\'' | '’').0
}

fn plain(text: Str) -> Span { Span { style: :plain, text } }
