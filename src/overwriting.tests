// A checker saves a correction after a colleague has got there first.
import calls { Edit, Seen }
import random
import test_tabs { BrowserTab, css }
import server/scenarios { TestClient, wait }
import ../share/wording { Wording }
import ./doubts
import ./history
import ./main { play }
import ./reviews
import ./scenes { add_page, checker, confirming, correcting, open_page, signed_in }

with scenarios, test_tabs

// Typing a long page a key at a time is slow.
fn write(tab: BrowserTab, body: Str) {
  tab.press_in("Text of the page", "ctrl+a")
  tab.paste("Text of the page", body)
}

fn deeds(person: TestClient, id: Str) -> List<Text> {
  person.send(Server.history.of_page(id)).map(event => "{event.action.name} by {event.name}")
}

fn claims_page(room: Int, phone: Str) -> Text {
  receipts = "Attach a receipt for everything that you claim.\n".repeat(4)
  "Send the form to room {room}.\n{receipts}Questions: call {phone}."
}

test "a checker is shown her colleague's correction, and works it into her own" {
  play(() => {
    (ann, bo) = (checker("ann"), checker("bo"))
    id = add_page(ann, "Expenses", body: claims_page(12, "555 0100"))
    tab = ann.open_tab("/pages/{id}/correct")
    write(tab, claims_page(14, "555 0100"))
    _ = bo.send(correcting(bo, id, claims_page(12, "555 0199"), note: "New number"))
    expect open_page(bo, id).summary.interval == 7

    wait(each(0s, 5s))
    tab.click("Save correction")
    expect tab.is_visible("Keep mine") and tab.screen().contains("555 0199")
    expect tab.is_visible("Last corrected by bo on Mar 1, 2027. New number")
    expect tab.value("Text of the page") == claims_page(14, "555 0100")

    write(tab, claims_page(14, "555 0199"))
    tab.click("Keep mine")
    tab.click("Save correction")
    page = open_page(bo, id)
    expect page.wording.body == claims_page(14, "555 0199") and page.summary.interval == 3
    expect deeds(bo, id) == ["added by ann", "corrected by bo", "corrected by ann"]
    tab.click("Correct it")
    expect not tab.is_visible("You typed this earlier, and it hasn't been saved.")
  })
}

test "she's shown two corrections that are far apart, and can leave the page as it is" {
  play(() => {
    (ada, ann, bo) = (signed_in("admin"), checker("ann"), checker("bo"))
    original = List.filled_by(200, i => "Rule {i + 1}.").join("\n")
    id = add_page(ann, "Rules", body: original)
    tab = ann.open_tab("/pages/{id}/correct")
    write(tab, original.replace("Rule 1.", "Ask Jo."))
    bos = original.replace("Rule 200.", "Call 555 0199.")
    adas = bos.replace("Rule 100.", "Claim up to 50.")
    _ = bo.send(correcting(bo, id, bos))
    _ = ada.send(correcting(ada, id, adas, note: "New limit"))

    wait(each(0s, 5s))
    tab.click("Save correction")
    expect tab.screen().contains("Call 555 0199.") and tab.screen().contains("Claim up to 50.")
    expect tab.is_visible("Last corrected by Ada on Mar 1, 2027. New limit")

    tab.click("Use theirs")
    expect tab.value("Text of the page") == adas
    page = open_page(bo, id)
    expect page.wording.body == adas and page.summary.interval == 3
    expect deeds(bo, id) == ["added by ann", "corrected by bo", "corrected by Ada"]
  })
}

// ## Any corrections, however she comes to them

type Rewording = title | line_changed | line_added | line_removed

// `words` is never used twice, so each line of a page is different.
fn reworded(was: Wording, how: Rewording, place: Int, words: Text) -> Wording {
  var lines = was.body.lines().map(line => Text(line))
  at = place % lines.size
  match how {
    :title => return Wording { ..was, title: words }
    :line_changed => lines[at] = words
    :line_added => lines.insert(at, words)
    :line_removed => _ = lines.remove(at)
  }

  Wording { ..was, body: lines.join("\n") }
}

fn lines_missing_from(other: Wording, wording: Wording) -> List<Text> {
  others = [other.title] + other.body.lines().map(line => Text(line))
  ([wording.title] + wording.body.lines().map(line => Text(line))).filter(it => not others.has(it))
}

// All but the fields, and the short quotations beside them.
fn outside_fields(tab: BrowserTab) -> Text {
  tab.screen().lines().filter(line => not line.contains("<T")).join("\n")
}

// What happens between a colleague's correction and her next press of Save.
type Meanwhile = nothing | screen_catches_up | reload | visit_elsewhere | preview | confirmation

test "whenever she's asked what to keep, she sees every difference and who made the last" {
  set_time_limit(5m)

  // The comparison needs Chromium, which is too slow for as many seeds as a parameter would get.
  (meanwhile, seed) = (each(Meanwhile.all), each(0..3))
  play(() => {
    (ada, ann, bo) = (signed_in("admin"), checker("ann"), checker("bo"))
    var rng = random.new(u32(seed * 10 + Int(meanwhile)))
    body = List.filled_by(5 + rng.below(40), i => "This is rule {i}.").join("\n")
    id = add_page(ann, "Rules", body: body)
    tab = ann.open_tab("/pages/{id}/correct")
    var hers = open_page(ann, id).wording
    for i in 0..=rng.below(3) {
      hers = reworded(hers, Rewording.all[rng.below(4)], rng.below(50), "Her words {i}.")
    }

    // Both add a line, so that she's always asked.
    hers = reworded(hers, :line_added, rng.below(50), "Her last words.")
    tab.type("Title", hers.title)
    write(tab, hers.body)
    wait(2s)

    // The second correction comes after she has chosen, and before she saves.
    for (colleague, name) in [(copy bo, "bo"), (copy ada, "Ada")] {
      page = open_page(colleague, id)
      theirs = reworded(
        reworded(page.wording, Rewording.all[rng.below(4)], rng.below(50), "Words by {name}."),
        :line_added,
        rng.below(50),
        "More by {name}.",
      )
      change = Edit.of(page.wording, theirs)
      _ = colleague.send(
        Server.reviews.correct(id, Seen.of(page.times_doubted), change, "Note by {name}")
      )

      match meanwhile {
        :nothing => {}
        :screen_catches_up => wait(5s)
        :reload => tab.reload()
        :visit_elsewhere => {
          wait(5s)
          for path in ["/due", "/pages/{id}/correct"] { tab.visit(path) }
        }
        :preview => tab.click("Preview")
        :confirmation => {
          colleague.send(Server.doubts.flag(id, "Is it so?"))
          ann.send(confirming(ann, id))
        }
      }

      // Pressing again doesn't answer the question.
      for _ in 0..=seed % 2 { tab.click("Save correction") }
      expect open_page(ann, id).wording == theirs and tab.is_visible("Keep mine")
      expect tab.is_visible("Last corrected by {name} on Mar 1, 2027. Note by {name}")
      shown = outside_fields(tab)

      tab.click("Write")
      expect tab.value("Text of the page") == hers.body
      hers.title = tab.value("Title")
      for line in lines_missing_from(hers, theirs) + lines_missing_from(theirs, hers) {
        expect shown.contains(line)
      }

      for field in [".body-field", "form"] {
        button = css("{field} button", text: "Keep mine")
        if tab.is_visible(button) { tab.click(button) }
      }
    }

    tab.click("Save correction")
    expect open_page(ann, id).wording == hers
  })
}

// ## The comparison

const heading = "How yours differs from the page"

test "the comparison follows her typing, outlasts her choice, and saves nothing itself" {
  play(() => {
    (ann, bo) = (checker("ann"), checker("bo"))
    rest = "\nAnd so on.".repeat(20)
    id = add_page(ann, "Wi-Fi", body: "Ask Jo.{rest}")
    tab = ann.open_tab("/pages/{id}/correct")
    write(tab, "Ask Kim.{rest}")
    _ = bo.send(correcting(bo, id, "Ask Sam.{rest}"))
    tab.click("Save correction")
    tab.click("Keep mine")
    write(tab, "Ask Al.{rest}")
    expect outside_fields(tab).contains("(Removed) Ask Sam.\n(Added) Ask Al.")

    for button in ["Show 17 unchanged lines", "Side by side"] { tab.click(button) }
    expect deeds(bo, id) == ["added by ann", "corrected by bo"]
    write(tab, "Ask Sam.{rest}")
    expect not tab.is_visible(heading)
  })
}

test "if she changed the title and he the text, she's stopped once and both are kept" {
  play(() => {
    (ann, bo) = (checker("ann"), checker("bo"))
    id = add_page(ann, "Wi-Fi", body: "Ask Jo.")
    tab = ann.open_tab("/pages/{id}")
    tab.click("Correct it")
    tab.type("Title", "Wireless")
    _ = bo.send(correcting(bo, id, "Ask Sam."))

    wait(each(0s, 5s))
    tab.click("Save correction")
    expect deeds(bo, id) == ["added by ann", "corrected by bo"]
    expect tab.is_visible(heading) and not tab.is_visible("Keep mine")
    expect tab.value("Title") == "Wireless" and tab.value("Text of the page") == "Ask Sam."

    tab.click("Save correction")
    page = open_page(bo, id)
    expect page.wording == Wording { title: "Wireless", body: "Ask Sam." }
    expect page.summary.interval == 3
  })
}

test "there's no comparison when a save is stopped for another reason" {
  play(() => {
    (ann, bo) = (checker("ann"), checker("bo"))
    id = add_page(ann, "Wi-Fi")
    _ = bo.send(correcting(bo, id, "Ask Sam."))
    tab = ann.open_tab("/pages/{id}/correct")
    bo.send(Server.doubts.flag(id, "Sam has left."))
    for body in ["Ask Kim.", "", "Ask Sam. "] {
      tab.type("Text of the page", body)
      tab.click("Save correction")
      expect tab.is_visible("Save correction") and not tab.is_visible(heading)
    }
  })
}
