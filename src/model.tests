// Plays random weeks in a small office, on the server and on a plain model, and compares what
// people are told. The model is written from the rules in words. It keeps only a list of what was
// done to each page, so it has none of the server's counters, and it mustn't call the server's
// helpers.
import calls { Edit, Seen }
import random { Rng }
import server/scenarios { TestClient, kill, start }
import ../share/wording { Topic, Wording }
import ./access { Remark }
import ./archive
import ./doubts
import ./forecast { Whose }
import ./hiding
import ./history
import ./library
import ./main { play }
import ./pages { OpenPage }
import ./passes
import ./people
import ./queue { WaitingFor }
import ./records { Action }
import ./reviews
import ./roles { Role }
import ./scenes {
  add_page, change_limits, checker, id_of, invited, open_page, reader, signed_in, untidy, wait_days,
}
import ./topics

// These are the names of their accounts, and `admin` is Ada's. The model has their roles.
type Person = ann | bo | rae | admin

// ## The model

data Deed { action: Action, person: Person, day: Int, earned: Int, note: Text = "", about: Int = 0 }

data Story {
  id: Text,
  deeds: List<Deed>,
  topic: Text = "office",
  spelling: Text = "Office",
  passers: List<Person> = [],
}

data Model {
  stories: List<Story>,
  today: Int = 0,
  shortest: Int = 3,
  longest: Int = 180,
  roles: List<Role> = [:checker, :admin, :reader, :admin],  // One for each Person.
  disabled: List<Person> = [],
  keeping: List<(Person, Text)> = [],  // The model's topics are in lower case.
}

fn Deed.is_check(self) -> Bool { @action is :confirmed | :corrected }
fn Deed.has_words(self) -> Bool { @is_check() or @action is :doubted }

// The last check, or else the page's addition.
fn Story.last_start(self) -> Int { @deeds.find_last_where(deed => deed.is_check()) else 0 }

fn Story.waiting_doubts(self) -> List<Deed> {
  @deeds[@last_start()..].filter(deed => deed.action is :doubted)
}

// The author of a correction that no check has followed.
fn Story.corrector(self) -> Person? {
  deed = @deeds[@last_start()]
  if deed.action is :corrected { deed.person } else { none }
}

fn Story.is_archived(self) -> Bool { @deeds.last()?.action == :archived }

// Deeds are numbered from 1.
fn Story.is_hidden(self, number: Int) -> Bool {
  @deeds.last_where(
    deed => deed.action is :words_hidden | :words_shown and deed.about == number
  )?.action == :words_hidden
}

fn Model.role(self, person: Person) -> Role { @roles[Int(person)] }

fn Model.words_for(self, person: Person, story: Story, number: Int) -> Remark {
  note = story.deeds[number - 1].note
  if not story.is_hidden(number) { return :open(note) }
  if @role(person) is :reader { :withheld } else { :hidden(note) }
}

fn Model.fit(self, days: Int) -> Int { max(@shortest, min(days, @longest)) }

fn Model.interval(self, story: Story) -> Int { @fit(story.deeds[story.last_start()].earned) }

fn Model.days_left(self, story: Story) -> Int {
  review_day = story.deeds[story.last_start()].day + @interval(story)
  min(review_day, story.waiting_doubts().first()?.day else review_day) - @today
}

fn Model.may_confirm(self, story: Story, person: Person) -> Bool {
  has_run_out = @today >= story.deeds[story.last_start()].day + @interval(story)
  story.corrector() != person
    and (has_run_out or story.waiting_doubts().any(deed => deed.person != person))
}

// `missed` is what has been done to the page since this person's screen was drawn, and `about` is
// the deed to hide or show.
fn Model.accepts(
  self,
  story: Story,
  person: Person,
  action: Action,
  about: Int,
  missed: [Deed],
) -> Bool {
  if story.is_archived() != (action is :restored) { return false }
  if @role(person) is :reader and action != :doubted { return false }

  match action {
    :confirmed => missed.is_empty() and @may_confirm(story, person)
    :corrected => not missed.any(deed => deed.action is :corrected | :doubted)
    :doubted => story.waiting_doubts().count(deed => deed.person == person) < 3
    :moved => not missed.any(deed => deed.action is :moved)
    :archived | :restored => missed.is_empty()
    :words_hidden =>
      @role(person) is :admin and story.deeds[about - 1].has_words() and not story.is_hidden(about)
    :words_shown => @role(person) is :admin and story.is_hidden(about)
    :added => panic("the pages are added first")
  }
}

fn Model.record(edit self, page: Int, person: Person, action: Action, about: Int, note: Str) {
  interval = @interval(@stories[page])
  earned = match action {
    :confirmed => @fit(interval * 2)
    :corrected => @fit(interval / 2)
    else => interval
  }

  @stories[page].deeds.push(Deed { action, person, day: @today, earned, note, about })
  if action is :confirmed | :corrected { @stories[page].passers.clear() }
}

fn Model.due(self) -> List<Story> {
  @stories
    .filter(story => not story.is_archived() and @days_left(story) <= 0)
    .sorted_by(story => (@days_left(story), story.waiting_doubts().is_empty(), @interval(story)))
}

fn Model.checkers(self) -> List<Person> {
  Person.all.filter(person => @role(person) != :reader and not @disabled.has(person))
}

fn Model.keepers(self, topic: Str) -> List<Person> {
  @keeping.filter(((_, kept)) => kept == topic).map(((person, _)) => person)
}

fn Model.may_keep(self, person: Person, topic: Str) -> Bool {
  @checkers().has(person) and @stories.any(story => story.topic == topic)
}

// As the oldest page in use has it, or else the oldest archived one.
fn Model.spelling(self, topic: Str) -> Text? {
  @stories
    .filter(story => story.topic == topic)
    .sorted_by(story => story.is_archived())
    .first()?.spelling
}

fn Model.move(edit self, page: Int, typed: Str) {
  (id, topic) = (copy @stories[page].id, typed.lower_ascii())
  others = @stories.filter(story => story.id != id and story.topic == topic)
  spelling: Text = if others.is_empty() {
    typed
  } else {
    others.first_where(story => not story.is_archived())?.spelling
      else @spelling(topic)
      else panic("another page has it")
  }

  @stories[page] = Story { ..@stories[page], topic, spelling }
}

fn Model.accepts_rename(self, person: Person, topic: Str, typed: Str) -> Bool {
  @checkers().has(person)
    and @role(person) is :admin
    and (@spelling(topic) == typed
      or @stories.any(story => story.topic == topic and not story.is_archived()))
}

fn Model.rename(edit self, person: Person, topic: Str, typed: Str) {
  if @spelling(topic) == typed { return }
  new_topic = typed.lower_ascii()
  spelling: Text = if new_topic == topic { typed } else { @spelling(new_topic) else typed }
  for page, story in copy @stories {
    if story.topic != topic or story.is_archived() or story.spelling == spelling { continue }
    @record(page, person, :moved, 0, "From {story.spelling} to {spelling}")
    @stories[page] = Story { ..@stories[page], topic: new_topic, spelling }
  }

  for keeper in @keepers(topic) {
    if not @keeping.has((keeper, new_topic)) { @keeping.push((keeper, new_topic)) }
  }
}

// Whose a due page is, and what "All" says of that.
fn Model.owners(self, story: Story) -> (List<Person>, WaitingFor) {
  able = @checkers().filter(person => @may_confirm(story, person) and not story.passers.has(person))
  keepers = @keepers(story.topic).filter(person => able.has(person))
  if able.is_empty() {
    (@checkers().filter(person => @role(person) is :admin), :nobody_left)
  } else if keepers.is_empty() or -@days_left(story) >= 7 {
    (able, :anyone)
  } else {
    (keepers, :keepers(keepers.map(shown_name)))
  }
}

fn shown_name(person: Person) -> Text {
  if person is :admin { "Ada" } else { person.name }
}

// ## The server

// Ann adds three pages, and this returns the model of that.
fn starting_model(ann: TestClient) -> Model {
  added = Deed { action: :added, person: :ann, day: 0, earned: 14 }
  ids = ["Fax", "Taxis", "Wi-Fi"].map(title => add_page(ann, title))
  Model { stories: ids.map(id => Story { id, deeds: [added] }) }
}

// A page as it was drawn, after so many deeds.
data Screen { page: OpenPage, deed_count: Int }

// `text` is never used twice, so no wording or topic comes back.
fn is_accepted(
  client: TestClient,
  action: Action,
  about: Int,
  shown: OpenPage,
  text: Text,
) -> Bool {
  (id, version) = (shown.version.id, Seen.of(shown.version))
  rewording = Edit.of(shown.wording, Wording { ..shown.wording, body: text })
  reply = match action {
    :confirmed => client.post_call(Server.reviews.confirm(version, text))
    :corrected =>
      client.post_call(Server.reviews.correct(id, Seen.of(shown.times_doubted), rewording, text))
    :doubted => client.post_call(Server.doubts.flag(id, text))
    :moved => client.post_call(Server.pages.move(id, Edit.of(shown.summary.topic, text)))
    :archived => client.post_call(Server.archive.put_away(version))
    :restored => client.post_call(Server.archive.restore(version))
    :words_hidden => client.post_call(Server.hiding.hide(id, about))
    :words_shown => client.post_call(Server.hiding.show(id, about))
    :added => panic("the pages are added first")
  }

  expect reply.status() is 200 | 400..=499
  reply.status() == 200
}

// ## Comparing them

fn compare_page(model: Model, story: Story, client: TestClient) {
  page = open_page(client, story.id)
  expect page.summary.interval == model.interval(story)
  expect page.summary.days_left == model.days_left(story)
  expect page.doubts.map(doubt => doubt.name)
    == story.waiting_doubts().map(deed => Text(deed.person.name))
  expect page.last_check.map(
    check => "{check.verdict.name} by {check.name}, {page.today.day_number() - check.day.day_number()} ago"
  )
    == story.deeds
      .last_where(deed => deed.is_check())
      .map(deed => "{deed.action.name} by {deed.person.name}, {model.today - deed.day} ago")

  events = client.send(Server.history.of_page(story.id))
  expect events.map(event => "{event.action.name} by {event.name}: {event.interval_after}")
    == story.deeds.map(deed => "{deed.action.name} by {deed.person.name}: {deed.earned}")
}

fn compare_words(model: Model, story: Story, person: Person, client: TestClient) {
  events = client.send(Server.history.of_page(story.id))
  var reasons = List<Remark>()
  for i, deed in story.deeds {
    words = model.words_for(person, story, i + 1)
    if deed.has_words() { expect events[i].note == words }
    if deed.action is :doubted and i > story.last_start() { reasons.push(words) }
  }

  expect open_page(client, story.id).doubts.map(doubt => doubt.reason) == reasons
}

fn compare_lists(model: Model, ann: TestClient, rae: TestClient) {
  in_use = model.stories.filter(story => not story.is_archived())
  expect rae.send(Server.library.search("")).pages.map(page => page.id)
    == in_use.map(story => story.id)

  due = model.due()
  expect ann.send(Server.queue.due()).map(it => it.page.id) == due.map(story => story.id)
  expect ann.send(Server.queue.next_up()).first?.id
    == due.first_where(story => model.may_confirm(story, :ann))?.id
}

// What may happen before a turn, and on how many turns in 20.
table Interlude | weight: Int {
  days_pass     | 4
  new_limits    | 1
  restart       | 1
  nothing       | 14
}

fn pick_by_weight<T: Copy>(edit rng: Rng, choices: [T], weight: fn(T) -> Int) -> T {
  lots = choices.flat_map(choice => List.filled(weight(choice), choice))
  lots[rng.below(lots.size)]
}

// Checks and doubts come up most, and no page stays archived for long.
const likely_actions: List<Action> = [
  :confirmed, :confirmed, :confirmed, :corrected, :corrected, :doubted, :doubted, :doubted, :moved,
  :archived, :restored, :restored, :words_hidden, :words_hidden, :words_shown, :words_shown,
]

test "the server agrees with a plain model of the office" (seed: u32) with scenarios {
  set_time_limit(5m)
  play(() => {
    var ann = checker("ann"), bo = invited("bo", :admin).0, rae = reader("rae")
    var model = starting_model(ann)
    var screens =
      model.stories.map(story => Screen { page: open_page(ann, story.id), deed_count: 1 })
    var rng = random.new(seed)
    for turn in 0..80 {
      match pick_by_weight(edit rng, Interlude.all, it => it.weight) {
        :days_pass => {
          days = 1 + rng.below(15)
          wait_days(days)
          model.today += days

          // A session lasts 30 days.
          (ann, bo, rae) = (signed_in("ann"), signed_in("bo"), signed_in("rae"))
        }
        :new_limits => {
          model.shortest = 1 + rng.below(20)
          model.longest = model.shortest + rng.below(30)
          change_limits(model.shortest, model.shortest, model.longest)
        }
        :restart => {
          kill()
          start([])
        }
        :nothing => {}
      }

      (page, person) = (rng.below(model.stories.size), Person.all[rng.below(3)])
      (story, action) = (copy model.stories[page], likely_actions[rng.below(likely_actions.size)])

      // One turn in three is taken on whatever screen was last drawn.
      if rng.below(3) > 0 {
        screens[page] = Screen { page: open_page(ann, story.id), deed_count: story.deeds.size }
      }

      // A request to show is for words that are hidden, if any are.
      hidden =
        List.filled_by(story.deeds.size, i => i + 1).filter(number => story.is_hidden(number))
      about = if action is :words_shown and not hidden.is_empty() {
        hidden[rng.below(hidden.size)]
      } else {
        1 + rng.below(story.deeds.size)
      }

      client = [ann, bo, rae][Int(person)]
      is_proper =
        model.accepts(story, person, action, about, story.deeds[screens[page].deed_count..])
      expect is_accepted(client, action, about, screens[page].page, "Turn {turn}") == is_proper
      if is_proper { model.record(page, person, action, about, "Turn {turn}") }
      compare_page(model, model.stories[page], ann)
      compare_words(model, model.stories[page], :ann, ann)
      if not model.stories[page].is_archived() {
        compare_words(model, model.stories[page], :rae, rae)
      }

      compare_lists(model, ann, rae)
    }
  })
}

// ## Sharing out the work

fn compare_shares(model: Model, clients: [TestClient]) {
  (admin, due) = (clients[Int(Person.admin)], model.due())
  expect admin.send(Server.queue.due()).map(it => (it.page.id, it.waiting_for, it.passed_by))
    == due.map(story => (story.id, model.owners(story).1, story.passers.map(shown_name)))

  var covered = Set<Text>()
  for person in model.checkers() {
    owned = due.filter(story => model.owners(story).0.has(person))
    hers = owned.filter(story => model.keepers(story.topic).has(person))
      + owned.filter(story => not model.keepers(story.topic).has(person))
    listed = clients[Int(person)].send(Server.queue.due(:yours)).map(it => it.page.id)
    expect listed == hers.map(story => story.id)
    for id in listed { _ = covered.add(id) }

    next = clients[Int(person)].send(Server.queue.next_up())
    expect next.own_count == hers.size
    expect next.first?.id == hers.first_where(story => model.owners(story).1 != :nobody_left)?.id
  }

  expect covered.size == due.size
}

fn compare_topics(model: Model, admin: TestClient, user_ids: [Text]) {
  listed = admin.send(Server.topics.list())
  expect listed.map(topic => topic.name.lower_ascii())
    == Set.of(model.stories.map(story => story.topic)).into_list().sorted()
  for topic in listed {
    name = topic.name.lower_ascii()
    expect model.spelling(name) == topic.name
    expect topic.keepers.map(keeper => keeper.name) == model.keepers(name).map(shown_name)
    expect topic.in_use
      == model.stories.count(story => story.topic == name and not story.is_archived())
    expect topic.due == model.due().count(story => story.topic == name)
  }

  for story in model.stories {
    expect open_page(admin, story.id).summary.topic == story.spelling
  }

  keepers = model.due().map(story => model.keepers(story.topic))
  anns = Whose.keeper(user_ids[Int(Person.ann)])
  expect admin.send(Server.forecast.load(anns)).due_now == keepers.count(it => it.has(:ann))
  expect admin.send(Server.forecast.load(:no_keeper)).due_now == keepers.count(it => it.is_empty())
}

// Sends a call, which has to be accepted just if it's proper. Returns whether it was.
fn tried(client: TestClient, call: calls.ExportCall<()>, is_proper: Bool) -> Bool {
  status = client.post_call(call).status()
  expect if is_proper { status == 200 } else { status is 400..=499 }
  is_proper
}

const spellings: List<Topic> = ["Office", "OFFICE", "IT desk", "it desk"]

const page_actions: List<Action> = [
  :confirmed, :corrected, :doubted, :doubted, :doubted, :moved, :moved, :archived, :restored,
  :restored,
]

// What a turn may do, and on how many turns in 24 that's picked.
table Step      | weight: Int {
  let_days_pass | 2
  name_keeper   | 3
  remove_keeper | 1
  pass          | 4
  take_back     | 1
  give_role     | 1
  disable       | 1
  enable        | 0
  act_on_page   | 7
  rename        | 4
}

// Ada stays an admin, so that there's always one. Someone who's disabled comes back in place of a
// step that needs her account, which is the only way that `enable` is picked.
fn Model.possible_step(self, picked: Step, person: Person) -> Step {
  match picked {
    :give_role | :disable if person is :admin => :act_on_page
    :disable | :act_on_page if @disabled.has(person) => :enable
    else => picked
  }
}

// What one turn is about. Each step uses the parts that it needs.
data Turn { number: Int, page: Int, person: Person, topic: Topic }

// The model, and everyone's way to the server. The lists have an item for each Person.
data Game { model: Model, clients: List<TestClient>, user_ids: List<Text>, rng: Rng }

fn Game.new(seed: u32) -> Game {
  (ann, bo, rae, ada) = (checker("ann"), invited("bo", :admin).0, reader("rae"), signed_in("admin"))
  user_ids = Person.all.map(person => id_of(ada, person.name))
  model = starting_model(ann)
  Game { model, clients: [ann, bo, rae, ada], user_ids, rng: random.new(seed) }
}

fn Game.client(self, person: Person) -> TestClient { @clients[Int(person)] }
fn Game.user_id(self, person: Person) -> Text { @user_ids[Int(person)] }

fn Game.let_days_pass(edit self) {
  days = 1 + @rng.below(7)
  wait_days(days)
  @model.today += days
  for person in Person.all.filter(it => not @model.disabled.has(it)) {
    @clients[Int(person)] = signed_in(person.name)
  }
}

fn Game.name_keeper(edit self, turn: Turn) {
  keeping = (turn.person, turn.topic.lower_ascii())
  call = Server.topics.name_keeper(turn.topic, @user_id(turn.person))
  is_named = tried(@client(:admin), call, @model.may_keep(turn.person, keeping.1))
  if is_named and not @model.keeping.has(keeping) { @model.keeping.push(keeping) }
}

fn Game.remove_keeper(edit self, turn: Turn) {
  @client(:admin).send(Server.topics.remove_keeper(turn.topic, @user_id(turn.person)))
  @model.keeping.retain(other => other != (turn.person, turn.topic.lower_ascii()))
}

fn Game.pass(edit self, turn: Turn) {
  (story, person) = (copy @model.stories[turn.page], turn.person)
  is_proper = @model.checkers().has(person)
    and not story.is_archived()
    and @model.may_confirm(story, person)
    and not story.passers.has(person)
  if tried(@client(person), Server.passes.pass(story.id), is_proper) {
    @model.stories[turn.page].passers.push(person)
  }
}

fn Game.take_back(edit self, turn: Turn) {
  (story, person) = (copy @model.stories[turn.page], turn.person)
  is_proper = @model.checkers().has(person) and story.passers.has(person)
  if tried(@client(person), Server.passes.take_back(story.id), is_proper) {
    @model.stories[turn.page].passers.retain(other => other != person)
  }
}

fn Game.give_role(edit self, person: Person) {
  role = Role.all[@rng.below(Role.all.size)]
  @client(:admin).send(Server.people.set_role(@user_id(person), role))
  @model.roles[Int(person)] = role
}

fn Game.disable(edit self, person: Person) {
  @client(:admin).send(Server.people.set_disabled(@user_id(person), true))
  @model.disabled.push(person)
}

fn Game.enable(edit self, person: Person) {
  @client(:admin).send(Server.people.set_disabled(@user_id(person), false))
  @model.disabled.retain(other => other != person)
  @clients[Int(person)] = signed_in(person.name)
}

fn Game.act_on_page(edit self, turn: Turn) {
  (story, person) = (copy @model.stories[turn.page], turn.person)
  action = page_actions[@rng.below(page_actions.size)]
  text: Text = if action is :moved {
    untidy(turn.topic, @rng.below(1000))
  } else {
    "Turn {turn.number}"
  }

  is_proper = @model.accepts(story, person, action, 0, [])
  shown = open_page(@client(:admin), story.id)
  expect is_accepted(@client(person), action, 0, shown, text) == is_proper
  if is_proper { @model.record(turn.page, person, action, 0, text) }
  if is_proper and action is :moved { @model.move(turn.page, turn.topic) }
}

// Most of these are Ada's, and of a topic that a page has.
fn Game.rename(edit self, turn: Turn) {
  renamer = if @rng.below(3) == 0 { turn.person } else { Person.admin }
  renamed: Topic = if @rng.below(4) == 0 {
    spellings[@rng.below(spellings.size)]
  } else {
    @model.stories[turn.page].spelling
  }

  call = Server.topics.rename(renamed, untidy(turn.topic, @rng.below(1000)))
  is_proper = @model.accepts_rename(renamer, renamed.lower_ascii(), turn.topic)
  if tried(@client(renamer), call, is_proper) {
    @model.rename(renamer, renamed.lower_ascii(), turn.topic)
  }
}

fn Game.take_turn(edit self, number: Int) {
  turn = Turn {
    number,
    page: @rng.below(@model.stories.size),
    person: Person.all[@rng.below(Person.all.size)],
    topic: spellings[@rng.below(spellings.size)],
  }

  picked = pick_by_weight(edit @rng, Step.all, it => it.weight)
  match @model.possible_step(picked, turn.person) {
    :let_days_pass => @let_days_pass()
    :name_keeper => @name_keeper(turn)
    :remove_keeper => @remove_keeper(turn)
    :pass => @pass(turn)
    :take_back => @take_back(turn)
    :give_role => @give_role(turn.person)
    :disable => @disable(turn.person)
    :enable => @enable(turn.person)
    :act_on_page => @act_on_page(turn)
    :rename => @rename(turn)
  }

  // A keeper goes if she's no longer a checker, or no page has her topic.
  @model.keeping = @model.keeping.filter(((keeper, topic)) => @model.may_keep(keeper, topic))
}

test "the server shares out the work as the model does" (seed: u32) with scenarios {
  set_time_limit(5m)
  play(() => {
    var game = Game(seed)
    for number in 0..80 {
      game.take_turn(number)
      compare_shares(game.model, game.clients)
      compare_topics(game.model, game.client(:admin), game.user_ids)
    }
  })
}
