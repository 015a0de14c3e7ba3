test "lines of one kind make a block, until a blank line" {
  expect blocks(
    "# Before\nAsk first.\nThen wait.\n\nGo on.\n1. Open\r\n2. Close\n- Milk\n> Careful"
  )
    == [
      Block { kind: :heading, lines: ["Before"] },
      Block { kind: :text, lines: ["Ask first.", "Then wait."] },
      Block { kind: :text, lines: ["Go on."] },
      Block { kind: :step(1), lines: ["Open", "Close"] },
      Block { kind: :bullet, lines: ["Milk"] },
      Block { kind: :note, lines: ["Careful"] },
    ]
}

test "a line of unseen characters is a blank line" {
  expect blocks("Ask.\n{each("\u{ad}", " \u{200e}")}\nWait.") == blocks("Ask.\n\nWait.")
}

test "steps that a note interrupts keep their numbers" {
  expect blocks("1. Open\n> Careful\n2. Close").map(block => block.kind)
    == [:step(1), :note, :step(2)]
}

test "a number that skips ahead starts a new list" {
  expect blocks("1. January\n25. December").map(block => block.kind) == [:step(1), :step(25)]
}

type StepNumber = Int where 0 <= it <= 5

test "every step is drawn with the number that was typed" (numbers: List<StepNumber>) {
  typed = numbers.map(number => "{number}. Wait")
  var drawn = List<Text>()
  for block in blocks(typed.join("\n")) {
    :step(first) = block.kind else panic("every line is a step")

    // A browser counts on from a list's first number.
    for i, line in block.lines { drawn.push("{first + i}. {line}") }
  }

  expect drawn == typed
}

test "a line that only looks marked is kept whole" {
  line = each("-5 degrees", "#12 is the desk", "3.5 metres", "4410. Ask for Jo", "-")
  expect blocks(line) == [Block { kind: :text, lines: [line] }]
}

test "bold, code and links are picked out" {
  expect spans("Press **Save**, type `a**b` (see https://wiki.example/é).") == [
    plain("Press "),
    Span { style: :bold, text: "Save" },
    plain(", type "),
    Span { style: :code, text: "a**b" },
    plain(" (see "),
    Span { style: :link, text: "https://wiki.example/é" },
    plain(")."),
  ]
}

test "an address keeps a bracket that it opened" {
  expect spans("See https://wiki.example/Leave_(UK).")[1].text == "https://wiki.example/Leave_(UK)"
}

test "a link is exactly its address, however a sentence wraps that" {
  address = each(
    "http://wiki.example",
    "https://wiki.example/é/",
    "https://wiki.example/Leave_(UK)",
    "https://wiki.example/(old)/Jo's,Sam’s.pdf",
    "https://wiki.example/?a=1&b[]",
  )

  brackets: [(Str, Str)] = [("", ""), ("(", ")"), ("(see ", ".)"), ("[", "]"), ("<", ">")]
  quotes: [(Str, Str)] = [("\"", "\""), ("'", "'"), ("“", "”"), ("‘", "’"), ("„", "“"), ("«", "»")]
  stray_marks: [(Str, Str)] = [("", "`"), ("```", "```"), ("", "**"), ("***", "***")]
  for (opening, closing) in brackets + quotes + stray_marks {
    for ending in ["", ".", ", or ask", "?!", "\u{a0}today", "。次に"] {
      links = spans("Open {opening}{address}{closing}{ending}").filter(span => span.style is :link)
      expect links.map(link => link.text) == [address]
    }
  }
}

expect spans("javascript:alert(1)") == [plain("javascript:alert(1)")]

fn as_typed(span: Span) -> Text {
  match span.style {
    :bold => "**{span.text}**"
    :code => "`{span.text}`"
    :plain | :link => span.text
  }
}

test "all that's left out of a line is the pair of marks round what's bold or code" (
  picks: List<u8>,
) {
  pieces: [Str] = ["`", "**", "*", " ", "\u{200b}", "é", "a", ".", "http://", "https://"]
  line = picks.map(pick => Text(pieces[Int(pick) % pieces.size])).join("")
  expect spans(line).map(as_typed).join("") == line
  expect spans(line).all(span => span.style is :plain or not looks_blank(span.text))
}

const no_marks: List<Text> = [
  "*",
  "***",
  "****",
  "*****",
  "******",
  "***a***",
  "``",
  "```",
  "``a``",
  "** **",
  "` `",
  "**\u{200b}**",
]

test "other runs and blank pairs are plain text, and leave the marks around them alone" (
  picks: List<(Style, u8)>,
) {
  var meant = List<Span>()
  for (style, pick) in picks {
    text: Text = "a{no_marks[Int(pick) % no_marks.size]}a"

    // Marks don't nest, so a blank pair is only tried in plain text.
    is_blank_pair = text.contains(" ") or text.contains("\u{200b}")
    meant.push(Span { style: if style is :link or is_blank_pair { :plain } else { style }, text })
  }

  drawn = spans(meant.map(as_typed).join(" "))
  expect drawn.filter(span => span.style != :plain) == meant.filter(span => span.style != :plain)
  expect drawn.map(span => span.text).join("") == meant.map(span => span.text).join(" ")
}
