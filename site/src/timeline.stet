// How a page earned its interval.
import icons { Icon }
import locale
import widgets/dialog
import ../../src/hiding
import ../../src/history { Event }
import ../../src/records { Action }
import ./remark_text { RemarkText }
import ./words

const max_bars = 10
const events_at_first = 6

// A bar for the interval that the page started with, and for the one after each check.
pub view IntervalChart(events: List<Event>) {
  live steps = events.filter(it => it.action is :added | :confirmed | :corrected)
  live latest: List<Event> = @steps[max(0, @steps.size - max_bars)..]
  live tallest = @latest.map(it => it.interval_after).max() else 1

  if @latest.size < 2 { return }

  <figure>
    <ol class="bars">
      for step in @latest {
        <li
          class={step.action.name}
          data-tip="{words.action(step.action)} on {locale.date(step.day)}"
        >
          "{step.interval_after}"
          <span style.height="{step.interval_after * 60 / @tallest}px"></span>
        </li>
      }
    </ol>
    <figcaption class="muted">"Days between checks, as they've changed"</figcaption>
  </figure>
}

pub view Timeline(id: Str, events: List<Event>, may_compare: Bool) {
  var shows_all = false

  <div class="stack">
    <h2>"History"</h2>
    <ol class="timeline">
      for i, entry in events.reversed() if @shows_all or i < events_at_first {
        <li class={entry.action.name}>
          <ActionIcon action={entry.action}/>
          <div>
            <p>"{words.action(entry.action)} by {entry.name}"</p>
            <small class="muted">{detail(entry)}</small>
            if entry.about is some(revision) {
              <small class="muted">{whose_words(events[revision - 1])}</small>
            }
            <div class="remark"><RemarkText remark={entry.note} is_quoted={true}/></div>
            if may_compare and entry.action is :corrected {
              <a href="/pages/{id}/changes/{entry.revision}">"See what changed"</a>
            }
            if entry.may_hide_or_show { <HideOrShow id={id} entry={entry}/> }
          </div>
        </li>
      }
    </ol>
    if not @shows_all and events.size > events_at_first {
      <button class="ghost" on.click={@shows_all = true}>"Show all {events.size}"</button>
    }
  </div>
}

view HideOrShow(id: Str, entry: Event) {
  if entry.note is :hidden(_) {
    <button
      class="link"
      aria-label="Show to readers: {whose_words(entry)}"
      on.click={
        // This asks first, or a double click on Hide could show the words again.
        if await dialog.confirm("Show these words to readers again?", accept: "Show them") {
          await Server.hiding.show(id, entry.revision)
        }
      }
    >
      "Show to readers"
    </button>
  } else {
    <button
      class="link"
      aria-label="Hide from readers: {whose_words(entry)}"
      on.click={await Server.hiding.hide(id, entry.revision)}
    >
      "Hide from readers"
    </button>
  }
}

fn whose_words(entry: Event) -> Text {
  kind = if entry.action is :doubted { "reason" } else { "note" }
  "{entry.name}'s {kind} of {locale.date(entry.day)}"
}

fn detail(entry: Event) -> Text {
  day = locale.date(entry.day)
  if entry.interval_before == entry.interval_after { return day }
  "{day} · {entry.interval_before} → {words.days(entry.interval_after)}"
}

view ActionIcon(action: Action) {
  <span class="dot">
    match action {
      :added => <Icon name={icons.plus}/>
      :confirmed => <Icon name={icons.check}/>
      :corrected => <Icon name={icons.pencil_line}/>
      :doubted => <Icon name={icons.flag}/>
      :moved => <Icon name={icons.folder_input}/>
      :archived => <Icon name={icons.archive}/>
      :restored => <Icon name={icons.archive_restore}/>
      :words_hidden => <Icon name={icons.eye_off}/>
      :words_shown => <Icon name={icons.eye}/>
    }
  </span>
}
