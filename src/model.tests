// Plays random weeks in a small office, on the server and on a plain model, and compares what
// people are told. The model is written from NOTES.md. It keeps only a list of what was done to
// each page, so it has none of the server's counters, and it mustn't call the server's helpers.
import calls { Edit, Seen }
import random
import server/scenarios { TestClient, kill, start }
import ../share/wording { Wording }
import ./access { Remark }
import ./account { signed_in }
import ./archive
import ./doubts
import ./hiding
import ./history
import ./library
import ./main { play }
import ./office { change_limits }
import ./pages { OpenPage }
import ./people { invited }
import ./queue
import ./records { Action }
import ./reviews
import ./scenes { add_page, checker, open_page, reader, wait_days }

type Person = ann | bo | rae  // Bo is an admin, and Rae is the reader.

// ## The model

data Deed { action: Action, person: Person, day: Int, earned: Int, note: Text = "", about: Int = 0 }
data Story { id: Text, deeds: List<Deed> }
data Model { stories: List<Story>, today: Int = 0, shortest: Int = 3, longest: Int = 180 }

fn Deed.is_check(self) -> Bool { @action is :confirmed | :corrected }
fn Deed.has_words(self) -> Bool { @is_check() or @action is :doubted }

// The last check, or else the page's addition.
fn Story.last_start(self) -> Int { @deeds.find_last_where(deed => deed.is_check()) else 0 }

fn Story.open_doubts(self) -> List<Deed> {
  @deeds[@last_start()..].filter(deed => deed.action is :doubted)
}

// The author of a correction that no check has followed.
fn Story.corrector(self) -> Person? {
  deed = @deeds[@last_start()]
  if deed.action is :corrected { deed.person } else { none }
}

fn Story.is_archived(self) -> Bool { @deeds.last()?.action == :archived }

// Deeds are numbered from 1.
fn Story.is_hidden(self, number: Int) -> Bool {
  @deeds.last_where(
    deed => deed.action is :words_hidden | :words_shown and deed.about == number
  )?.action == :words_hidden
}

fn Story.words_for(self, person: Person, number: Int) -> Remark {
  note = @deeds[number - 1].note
  if not @is_hidden(number) { return :open(note) }
  if person is :rae { :withheld } else { :hidden(note) }
}

fn Model.fit(self, days: Int) -> Int { max(@shortest, min(days, @longest)) }

fn Model.interval(self, story: Story) -> Int { @fit(story.deeds[story.last_start()].earned) }

fn Model.days_left(self, story: Story) -> Int {
  review_day = story.deeds[story.last_start()].day + @interval(story)
  min(review_day, story.open_doubts().first()?.day else review_day) - @today
}

fn Model.may_confirm(self, story: Story, person: Person) -> Bool {
  has_run_out = @today >= story.deeds[story.last_start()].day + @interval(story)
  story.corrector() != person
    and (has_run_out or story.open_doubts().any(deed => deed.person != person))
}

// `missed` is what has been done to the page since this person's screen was drawn, and `about` is
// the deed to hide or show.
fn Model.accepts(
  self,
  story: Story,
  person: Person,
  action: Action,
  about: Int,
  missed: [Deed],
) -> Bool {
  if story.is_archived() != (action is :restored) { return false }
  if person is :rae and action != :doubted { return false }

  match action {
    :confirmed => missed.is_empty() and @may_confirm(story, person)
    :corrected => not missed.any(deed => deed.action is :corrected | :doubted)
    :doubted => story.open_doubts().count(deed => deed.person == person) < 3
    :moved => not missed.any(deed => deed.action is :moved)
    :archived | :restored => missed.is_empty()
    :words_hidden =>
      person is :bo and story.deeds[about - 1].has_words() and not story.is_hidden(about)
    :words_shown => person is :bo and story.is_hidden(about)
    :added => panic("the pages are added first")
  }
}

fn Model.record(edit self, page: Int, person: Person, action: Action, about: Int, note: Str) {
  interval = @interval(@stories[page])
  earned = match action {
    :confirmed => @fit(interval * 2)
    :corrected => @fit(interval / 2)
    else => interval
  }

  @stories[page].deeds.push(Deed { action, person, day: @today, earned, note, about })
}

// ## The server

// A page as it was drawn, after so many deeds.
data Screen { page: OpenPage, deed_count: Int }

// `text` is never used twice, so no wording or topic comes back.
fn is_accepted(
  client: TestClient,
  action: Action,
  about: Int,
  shown: OpenPage,
  text: Text,
) -> Bool {
  (id, version) = (shown.version.id, Seen.of(shown.version))
  rewording = Edit.of(shown.wording, Wording { ..shown.wording, body: text })
  reply = match action {
    :confirmed => client.post_call(Server.reviews.confirm(version, text))
    :corrected =>
      client.post_call(Server.reviews.correct(id, Seen.of(shown.times_doubted), rewording, text))
    :doubted => client.post_call(Server.doubts.flag(id, text))
    :moved => client.post_call(Server.pages.move(id, Edit.of(shown.summary.topic, text)))
    :archived => client.post_call(Server.archive.put_away(version))
    :restored => client.post_call(Server.archive.restore(version))
    :words_hidden => client.post_call(Server.hiding.hide(id, about))
    :words_shown => client.post_call(Server.hiding.show(id, about))
    :added => panic("the pages are added first")
  }

  expect reply.status() is 200 | 400..=499
  reply.status() == 200
}

// ## Comparing them

fn compare_page(model: Model, story: Story, client: TestClient) {
  page = open_page(client, story.id)
  expect page.summary.interval == model.interval(story)
  expect page.summary.days_left == model.days_left(story)
  expect page.doubts.map(doubt => doubt.name)
    == story.open_doubts().map(deed => Text(deed.person.name))
  expect page.last_check.map(
    check => "{check.verdict.name} by {check.name}, {page.today.day_number() - check.day.day_number()} ago"
  )
    == story.deeds
      .last_where(deed => deed.is_check())
      .map(deed => "{deed.action.name} by {deed.person.name}, {model.today - deed.day} ago")

  events = client.send(Server.history.of_page(story.id))
  expect events.map(event => "{event.action.name} by {event.name}: {event.interval_after}")
    == story.deeds.map(deed => "{deed.action.name} by {deed.person.name}: {deed.earned}")
}

fn compare_words(story: Story, person: Person, client: TestClient) {
  events = client.send(Server.history.of_page(story.id))
  var reasons = List<Remark>()
  for i, deed in story.deeds {
    words = story.words_for(person, i + 1)
    if deed.has_words() { expect events[i].note == words }
    if deed.action is :doubted and i > story.last_start() { reasons.push(words) }
  }

  expect open_page(client, story.id).doubts.map(doubt => doubt.reason) == reasons
}

fn compare_lists(model: Model, ann: TestClient, rae: TestClient) {
  in_use = model.stories.filter(story => not story.is_archived())
  expect rae.send(Server.library.search("")).pages.map(page => page.id)
    == in_use.map(story => story.id)

  due = in_use
    .filter(story => model.days_left(story) <= 0)
    .sorted_by(
      story => (model.days_left(story), story.open_doubts().is_empty(), model.interval(story))
    )
  expect ann.send(Server.queue.due()).map(it => it.page.id) == due.map(story => story.id)
  expect ann.send(Server.queue.next_up()).first?.id
    == due.first_where(story => model.may_confirm(story, :ann))?.id
}

// Checks and doubts come up most, and no page stays archived for long.
const likely_actions: List<Action> = [
  :confirmed, :confirmed, :confirmed, :corrected, :corrected, :doubted, :doubted, :doubted, :moved,
  :archived, :restored, :restored, :words_hidden, :words_hidden, :words_shown, :words_shown,
]

test "the server agrees with a plain model of the office" (seed: u32) with scenarios {
  set_time_limit(5m)
  play(() => {
    var ann = checker("ann"), bo = invited("bo", :admin).0, rae = reader("rae")
    added = Deed { action: :added, person: :ann, day: 0, earned: 14 }
    ids = ["Fax", "Taxis", "Wi-Fi"].map(title => add_page(ann, title))
    var model = Model { stories: ids.map(id => Story { id, deeds: [added] }) }
    var screens = ids.map(id => Screen { page: open_page(ann, id), deed_count: 1 })
    var rng = random.new(seed)
    for turn in 0..80 {
      match rng.below(20) {
        0..=3 => {
          days = 1 + rng.below(15)
          wait_days(days)
          model.today += days

          // A session lasts 30 days.
          (ann, bo, rae) = (signed_in("ann"), signed_in("bo"), signed_in("rae"))
        }
        4 => {
          model.shortest = 1 + rng.below(20)
          model.longest = model.shortest + rng.below(30)
          change_limits(model.shortest, model.shortest, model.longest)
        }
        5 => {
          kill()
          start([])
        }
        else => {}
      }

      (page, person) = (rng.below(ids.size), Person.all[rng.below(Person.all.size)])
      (story, action) = (copy model.stories[page], likely_actions[rng.below(likely_actions.size)])

      // One turn in three is taken on whatever screen was last drawn.
      if rng.below(3) > 0 {
        screens[page] = Screen { page: open_page(ann, story.id), deed_count: story.deeds.size }
      }

      // A request to show is for words that are hidden, if any are.
      hidden =
        List.filled_by(story.deeds.size, i => i + 1).filter(number => story.is_hidden(number))
      about = if action is :words_shown and not hidden.is_empty() {
        hidden[rng.below(hidden.size)]
      } else {
        1 + rng.below(story.deeds.size)
      }

      client = [ann, bo, rae][Int(person)]
      is_proper =
        model.accepts(story, person, action, about, story.deeds[screens[page].deed_count..])
      expect is_accepted(client, action, about, screens[page].page, "Turn {turn}") == is_proper
      if is_proper { model.record(page, person, action, about, "Turn {turn}") }
      compare_page(model, model.stories[page], ann)
      compare_words(model.stories[page], :ann, ann)
      if not model.stories[page].is_archived() { compare_words(model.stories[page], :rae, rae) }
      compare_lists(model, ann, rae)
    }
  })
}
