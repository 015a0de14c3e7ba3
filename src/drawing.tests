// Holds the server's test for a change to what the page really draws.
import test_tabs { BrowserTab, css }
import server/scenarios
import ../share/likeness { are_drawn_alike }
import ../share/wording { Body, Title, Wording }
import ./main { play }
import ./scenes { add_page, checker }

// The title, and each block with its tag, its first number, its lines and its marked words. Bold
// doesn't show in a heading, or on a space.
fn drawn(tab: BrowserTab) -> List<List<Text>> {
  var found: List<List<Text>> = [tab.texts(css("h1"))]
  for i in 1..=tab.count(css(".prose > *")) {
    block: Text = ".prose > :nth-child({i})"
    tag = ["p", "h2", "blockquote", "ol", "ul"].filter(it => tab.count(css("{block}:is({it})")) > 0)
    found.push([
      tag.join(""),
      tab.attribute(css(block), "start") else "",
      "{tab.count(css("{block} br"))}",
    ])
    for part in ["", " li", " code", " a"] { found.push(tab.texts(css("{block}{part}"))) }
    found.push([tab.texts(css("{block}:not(h2) strong")).join(" ")])
  }

  found
}

fn expect_alike_just_as_drawn(wordings: [Wording]) {
  ann = checker("ann")
  tab = ann.open_tab("/")
  drawings = wordings.map(wording => {
    tab.visit("/pages/{add_page(ann, wording.title, body: wording.body)}")
    drawn(tab)
  })

  for i, was in wordings {
    var drawn_alike = List<Wording>()
    for j, other in wordings {
      if drawings[j] == drawings[i] { drawn_alike.push(other) }
    }

    expect wordings.filter(other => are_drawn_alike(other, was)) == drawn_alike
  }
}

fn pages_of(bodies: [Text]) -> List<Wording> {
  bodies.map(body => Wording { title: "Wi-Fi", body: Body(body) })
}

with scenarios, test_tabs

const markers: List<Text> = [
  "", "# ", "###  ", "#\t", "- ", "• ", "-\t", "1. ", "01. ", "2. ", "1.\t", "> ", ">  ", ">\t",
]

test "two lines read alike exactly when they're drawn alike, whatever their markers and the gap" {
  set_time_limit(5m)
  second = each("", "# ", "* ", "2. ", "> ")
  play(() => {
    bodies = markers.flat_map(first => ["\n", "\n\n"].map(gap => Text("{first}a{gap}{second}b")))
    expect_alike_just_as_drawn(pages_of(bodies))
  })
}

const lines: List<Text> = [
  "a b", "a \t b", "ab", "**a b**", "**a** **b**", "** a  b **", "**a **b", "**a** b", "a **b**",
  "`a b`", "`a  b`", "`a` `b`", "`a` b", "**a b", "a ** **b", "a ****b", "http://a b",
  "**http://a** b",
]

test "two lines read alike exactly when they're drawn alike, whatever their marks and spaces" {
  set_time_limit(5m)
  marker = each("", "# ", "- ", "> ")
  play(() => expect_alike_just_as_drawn(pages_of(lines.map(line => "{marker}{line}"))))
}

test "two titles read alike exactly when they're drawn alike" {
  set_time_limit(5m)
  play(() => {
    titles = lines + ["a\nb", "a\n\nb", "- a b", "* a b", "-\ta b"]
    expect_alike_just_as_drawn(titles.map(title => Wording {
      title: Title(title),
      body: "Ask Jo.",
    }))
  })
}
