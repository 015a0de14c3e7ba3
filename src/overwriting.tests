// A checker saves a correction after a colleague has got there first.
import test_tabs { BrowserTab }
import server/scenarios { TestClient, wait }
import ./account { signed_in }
import ./history
import ./main { play }
import ./scenes { add_page, checker, correcting, open_page }

with scenarios, test_tabs

// Typing a long page a key at a time is slow.
fn write(tab: BrowserTab, body: Str) {
  tab.press_in("Text of the page", "ctrl+a")
  tab.paste("Text of the page", body)
}

fn deeds(person: TestClient, id: Str) -> List<Text> {
  person.send(Server.history.of_page(id)).map(event => "{event.action.name} by {event.name}")
}

fn claims_page(room: Int, phone: Str) -> Text {
  receipts = "Attach a receipt for everything that you claim.\n".repeat(4)
  "Send the form to room {room}.\n{receipts}Questions: call {phone}."
}

test "a checker is shown her colleague's correction, and works it into her own" {
  play(() => {
    (ann, bo) = (checker("ann"), checker("bo"))
    id = add_page(ann, "Expenses", body: claims_page(12, "555 0100"))
    tab = ann.open_tab("/pages/{id}/correct")
    write(tab, claims_page(14, "555 0100"))
    _ = bo.send(correcting(bo, id, claims_page(12, "555 0199"), note: "New number"))
    expect open_page(bo, id).summary.interval == 7

    wait(each(0s, 5s))
    tab.click("Save correction")
    expect tab.is_visible("Keep mine") and tab.screen().contains("555 0199")
    expect tab.is_visible("Last corrected by bo on Mar 1, 2027. New number")
    expect tab.value("Text of the page") == claims_page(14, "555 0100")

    write(tab, claims_page(14, "555 0199"))
    tab.click("Keep mine")
    tab.click("Save correction")
    page = open_page(bo, id)
    expect page.wording.body == claims_page(14, "555 0199") and page.summary.interval == 3
    expect deeds(bo, id) == ["added by ann", "corrected by bo", "corrected by ann"]
  })
}

test "she's shown two corrections that are far apart, and can leave the page as it is" {
  play(() => {
    (ada, ann, bo) = (signed_in("admin"), checker("ann"), checker("bo"))
    original = List.filled_by(200, i => "Rule {i + 1}.").join("\n")
    id = add_page(ann, "Rules", body: original)
    tab = ann.open_tab("/pages/{id}/correct")
    write(tab, original.replace("Rule 1.", "Ask Jo."))
    bos = original.replace("Rule 200.", "Call 555 0199.")
    adas = bos.replace("Rule 100.", "Claim up to 50.")
    _ = bo.send(correcting(bo, id, bos))
    _ = ada.send(correcting(ada, id, adas, note: "New limit"))

    tab.click("Save correction")
    expect tab.screen().contains("Call 555 0199.") and tab.screen().contains("Claim up to 50.")
    expect tab.is_visible("Last corrected by Ada on Mar 1, 2027. New limit")

    tab.click("Use theirs")
    expect tab.value("Text of the page") == adas
    page = open_page(bo, id)
    expect page.wording.body == adas and page.summary.interval == 3
    expect deeds(bo, id) == ["added by ann", "corrected by bo", "corrected by Ada"]
  })
}
