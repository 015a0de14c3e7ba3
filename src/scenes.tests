// What the scenes share. Each starts on Monday, March 1, 2027, with limits of 3 and 180 days, and
// 14 for a new page.
import calls { Edit, ExportCall, Seen }
import test_tabs { BrowserTab, css }
import server/scenarios { TestClient, day, wait }
import ../share/wording { Body, Title, Topic, Wording }
import ./pages { NewPage, OpenPage }
import ./people { invited }
import ./reviews

pub fn checker(name: Str) -> TestClient { invited(name, :checker).0 }
pub fn reader(name: Str) -> TestClient { invited(name, :reader).0 }

pub fn wait_days(count: Int) { wait(day * count, jumps: 1) }

// Returns the new page's id.
pub fn add_page(
  author: TestClient,
  title: Title,
  topic: Topic = "Office",
  body: Body = "Ask Jo.",
) -> Text {
  author.send(Server.pages.add(NewPage { wording: Wording { title, body }, topic }))
}

pub fn open_page(person: TestClient, id: Str) -> OpenPage { person.send(Server.pages.open(id)) }

pub fn standing(person: TestClient, id: Str) -> Text {
  summary = open_page(person, id).summary
  "every {summary.interval} days, due {summary.due_on}"
}

// The call that confirms a page as this person sees it now. It can be sent later.
pub fn confirming(person: TestClient, id: Str) -> ExportCall<()> {
  Server.reviews.confirm(Seen.of(open_page(person, id).version))
}

pub fn correcting(person: TestClient, id: Str, body: Body, note: Str = "") -> ExportCall<Wording> {
  seen = open_page(person, id)
  Server.reviews.correct(
    id,
    Seen.of(seen.times_doubted),
    Edit.of(seen.wording, Wording { ..seen.wording, body }),
    note,
  )
}

pub fn correct_page(person: TestClient, id: Str, body: Body = "Ask Sam.") {
  _ = person.send(correcting(person, id, body))
}

// The rows of the table on the screen, with a bar between their cells.
pub fn rows(tab: BrowserTab) -> List<Text> {
  var found = List<Text>()
  for cells in tab.texts(css("tbody td, tbody th")).chunks(tab.count(css("thead th"))) {
    found.push(cells.join(" | "))
  }

  found
}
