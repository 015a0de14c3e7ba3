// What the scenes share. Each starts on Monday, March 1, 2027, with limits of 3 and 180 days, and
// 14 for a new page.
import calls { Edit, ExportCall, Seen }
import random
import test_tabs { BrowserTab, css }
import server/scenarios {
  Checkpoint, TestClient, anonymous, as_user, becomes_true, checkpoint, day, last_as_reply, wait,
}
import ../share/intervals { Limits }
import ../share/wording { Body, Title, Topic, Wording }
import ./account
import ./archive
import ./office
import ./pages { NewPage, OpenPage }
import ./people
import ./queue
import ./reset
import ./reviews
import ./roles { Role }
import ./topics

// ## People

// Returns the code at the end of the link in the newest mail to them.
pub fn mailed_code(name: Str, since: Checkpoint) -> Text {
  to_them: Text = "MAIL {name}@example.com"
  expect becomes_true(20s, () => not since.outgoing_calls(to_them).is_empty())
  line = copy last_as_reply(since.outgoing_calls(to_them)).body.lines()[0]
  Text(line.cut('#').1 else line)
}

// The settings in `play` add an admin, who is `signed_in("admin")`.
pub fn signed_in(name: Str) -> TestClient {
  signing_in = Server.account.sign_in("{name}@example.com", "a-password")
  as_user(name).with_login(anonymous().post_call(signing_in))
}

pub fn sign_in_by_form(tab: BrowserTab, name: Str, password: Str) {
  tab.type("Email", "{name}@example.com")
  tab.type("Password", password)
  tab.click("Sign in")
}

// Returns the code in their link.
pub fn invite_by(admin: TestClient, name: Str, role: Role = :reader) -> Text {
  since = checkpoint()
  admin.send(Server.people.invite(name, "{name}@example.com", role))
  mailed_code(name, since)
}

// Returns someone who has joined at Ada's invitation, and their account's id.
pub fn invited(name: Str, role: Role = :reader) -> (TestClient, Text) {
  admin = signed_in("admin")
  anonymous().send(Server.reset.set_password(invite_by(admin, name, role), "a-password"))
  (signed_in(name), id_of(admin, name))
}

pub fn id_of(staff: TestClient, name: Str) -> Text {
  everyone = staff.send(Server.people.list())
  copy (everyone.first_where(it => it.email == "{name}@example.com") else panic("not listed")).id
}

pub fn checker(name: Str) -> TestClient { invited(name, :checker).0 }
pub fn reader(name: Str) -> TestClient { invited(name, :reader).0 }

// ## Time and the settings

pub fn wait_days(count: Int) { wait(day * count, jumps: 1) }

pub fn change_limits(shortest: Int, starting: Int, longest: Int) {
  admin = signed_in("admin")
  change = Edit.of(admin.send(Server.office.limits()), Limits { shortest, starting, longest })
  _ = admin.send(Server.office.set_limits(change))
}

// The call that moves the office from UTC to another time zone.
pub fn moving_to(zone: Text) -> calls.ExportCall<Text?> {
  Server.office.set_time_zone(Edit.of(some(Text("UTC")), some(zone)))
}

// ## Pages

// Returns the new page's id.
pub fn add_page(
  author: TestClient,
  title: Title,
  topic: Topic = "Office",
  body: Body = "Ask Jo.",
) -> Text {
  author.send(Server.pages.add(NewPage { wording: Wording { title, body }, topic }))
}

pub fn open_page(person: TestClient, id: Str) -> OpenPage { person.send(Server.pages.open(id)) }

pub fn standing(person: TestClient, id: Str) -> Text {
  summary = open_page(person, id).summary
  "every {summary.interval} days, due {summary.due_on}"
}

// The call that confirms a page as this person sees it now. It can be sent later.
pub fn confirming(person: TestClient, id: Str) -> ExportCall<()> {
  Server.reviews.confirm(Seen.of(open_page(person, id).version))
}

pub fn correcting(person: TestClient, id: Str, body: Body, note: Str = "") -> ExportCall<Wording> {
  seen = open_page(person, id)
  Server.reviews.correct(
    id,
    Seen.of(seen.times_doubted),
    Edit.of(seen.wording, Wording { ..seen.wording, body }),
    note,
  )
}

pub fn correct_page(person: TestClient, id: Str, body: Body = "Ask Sam.") {
  _ = person.send(correcting(person, id, body))
}

pub fn move_page(person: TestClient, id: Str, topic: Topic) {
  _ = person.send(Server.pages.move(id, Edit.of(open_page(person, id).summary.topic, topic)))
}

pub fn archiving(person: TestClient, id: Str) -> ExportCall<()> {
  Server.archive.put_away(Seen.of(open_page(person, id).version))
}

pub fn archive_page(person: TestClient, id: Str) { person.send(archiving(person, id)) }

pub fn restoring(person: TestClient, id: Str) -> ExportCall<()> {
  Server.archive.restore(Seen.of(open_page(person, id).version))
}

pub fn restore_page(person: TestClient, id: Str) { person.send(restoring(person, id)) }

// ## Topics and their keepers

// Ada is the admin, Ann and Bo are checkers, and Rae is a reader. The last three are pages' ids.
pub data Team {
  ada: TestClient,
  ann: TestClient,
  bo: TestClient,
  rae: TestClient,
  ada_id: Text,
  ann_id: Text,
  bo_id: Text,
  wifi: Text,
  parking: Text,
  expenses: Text,
}

// This ends on March 3. Ann keeps Finance, Bo keeps IT, and Office has no keeper.
pub fn share_out() -> Team {
  (ada, rae) = (signed_in("admin"), reader("rae"))
  ((ann, ann_id), (bo, bo_id)) = (invited("ann", :checker), invited("bo", :checker))
  ada_id = id_of(ada, "admin")

  wifi = add_page(ada, "Wi-Fi", topic: "IT")  // Due on the 15th.
  wait_days(1)
  parking = add_page(ada, "Parking", topic: "Office")  // Due on the 16th.
  wait_days(1)
  expenses = add_page(ada, "Expenses", topic: "Finance")  // Due on the 17th.

  ada.send(Server.topics.name_keeper("Finance", ann_id))
  ada.send(Server.topics.name_keeper("IT", bo_id))
  Team { ada, ann, bo, rae, ada_id, ann_id, bo_id, wifi, parking, expenses }
}

const unseen: List<Text> = [
  "",
  "\u{ad}",
  "\u{200b}",
  "\u{200e}",
  "\u{200f}",
  "\u{2060}",
  "\u{feff}",
]

const spaces: List<Text> = [" ", "\t", "\n", "\r\n", "\u{a0}", "\u{2009}", "\u{2028}", "\u{3000}"]

// Another way to type a topic's name, with unseen characters anywhere, and other runs of spaces.
pub fn untidy(name: Str, seed: Int) -> Text {
  var rng = random.new(u32(seed)), typed = ""
  for c in "{" ".repeat(rng.below(2))}{name}{" ".repeat(rng.below(2))}".chars {
    for _ in 0..=if c == ' ' { rng.below(2) } else { 0 } {
      typed.add(if c == ' ' { spaces[rng.below(spaces.size)] } else { "{c}" })
      typed.add(unseen[rng.below(unseen.size)])
    }
  }

  typed
}

// ## Reading lists back

// What the Topics screen is sent.
pub fn listed_topics(person: TestClient) -> List<Text> {
  person.send(Server.topics.list()).map(topic => {
    names = topic.keepers.map(keeper => keeper.name).join(", ")
    "{topic.name} ({names}): {topic.in_use} in use, {topic.due} due"
  })
}

// The titles in her "Yours".
pub fn own_due_titles(person: TestClient) -> List<Text> {
  person.send(Server.queue.due(:yours)).map(it => it.page.title)
}

// The names of those who have this page in their "Yours".
pub fn owners_of(team: Team, title: Str) -> List<Text> {
  [team.ada, team.ann, team.bo]
    .filter(person => own_due_titles(person).has(title))
    .map(person => person.send(Server.account.me()).name)
}

// The rows of the table on the screen, with a bar between their cells.
pub fn rows(tab: BrowserTab) -> List<Text> {
  var found = List<Text>()
  for cells in tab.texts(css("tbody td, tbody th")).chunks(tab.count(css("thead th"))) {
    found.push(cells.join(" | "))
  }

  found
}
