import ./blanks { looks_blank, unseen }

// What a reader can see between two words.
type Gap = nothing | space | new_line | new_paragraph

fn ways_to_type(gap: Gap) -> List<Text> {
  match gap {
    :nothing => [""]
    :space => [" ", "  ", "\t", " \t "]
    :new_line => ["\n", " \n", "\n  ", "\r\n", "\u{a0}\n", " \u{3000} \n\t"]
    :new_paragraph => ["\n\n", "\n\n\n", "\n \n", "\r\n\r\n", " \n\u{a0}\n ", "\n\u{200b}\n"]
  }
}

data Typing { gap: Gap, way: u8 }

fn Typing.text(self) -> Text {
  ways = ways_to_type(@gap)
  ways[Int(@way) % ways.size]
}

fn page_with(gaps: [Typing], margin: Typing) -> Wording {
  words = gaps.map(gap => "word{gap.text()}").join("")
  Wording { title: "Wi-Fi", body: "{margin.text()}{words}end{margin.text()}" }
}

test "two pages read alike exactly when a reader sees the same gaps, however those were typed" (
  gaps: [Typing; 3],
  other_ways: [u8; 3],
  margins: [Typing; 2],
) {
  var retyped = List.filled_by(3, i => Typing { gap: gaps[i].gap, way: other_ways[i] })
  for middle in Gap.all {
    retyped[1].gap = middle
    is_alike = are_drawn_alike(page_with(gaps, margins[0]), page_with(retyped, margins[1]))
    expect is_alike == (middle == gaps[1].gap)
  }
}

test "any other change to a title or a body counts, but its stray spaces don't" {
  was = Wording { title: "Ask Jo", body: "Ask Jo" }
  (text, is_alike) = each(
    (" Ask  Jo\u{a0}", true),
    ("Ask jo", false),
    ("Ask Jo.", false),
    ("Ask Jö", false),
    ("Ask\u{a0}Jo", false),  // This would break a command that a reader copied.
  )
  expect are_drawn_alike(was, Wording { ..was, title: text }) == is_alike
  expect are_drawn_alike(was, Wording { ..was, body: text }) == is_alike
}

const others: List<Text> = ["a", "é", ".", " ", "\u{a0}", "\r", "\n"]

test "unseen characters count as nothing, wherever they're put" (picks: List<u8>) {
  pieces = picks.map(pick => (unseen + others)[Int(pick) % (unseen.size + others.size)])
  (typed, seen) = (pieces.join(""), pieces.filter(piece => others.has(piece)).join(""))
  expect looks_blank(typed) == seen.is_blank()

  was = Wording { title: "Wi-Fi", body: "{seen}Jo{seen}" }
  expect are_drawn_alike(was, Wording { ..was, body: "{typed}Jo{typed}" })
  expect not are_drawn_alike(was, Wording { ..was, body: "{typed}Jo.{typed}" })
  for mark in unseen {
    expect looks_blank(" {mark}")
      and are_drawn_alike(was, Wording { ..was, title: "Wi{mark}-Fi {mark}" })
  }
}

test "an unseen character that breaks a heading or a mark never makes a change by itself" {
  (one, other) = each(
    ("#\u{200b} Steps", "# Steps"),  // These only differ in that character.
    ("*\u{ad}*Save**", "**Save**"),
    ("#\u{200b} Steps", "#\tSteps"),  // These are drawn alike.
  )
  expect are_drawn_alike(
    Wording { title: "Wi-Fi", body: one },
    Wording { title: "Wi-Fi", body: other },
  )
}
