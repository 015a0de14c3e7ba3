// Where the person in charge sets the limits and the time zone.
import editing { Draft }
import widgets/combobox
import widgets/toasts
import ../../share/intervals { Limits }
import ../../src/office
import ./shell { Shell }

view SettingsScreen() at "/settings" in Shell {
  live time_zone = await Server.office.time_zone()
  live limits = await Server.office.limits()

  <title>"Review settings"</title>
  <main class="flow narrow">
    <header>
      <hgroup>
        <h1>"Review settings"</h1>
        <p>
          "A confirmation doubles a page's interval and a correction halves it, within these limits."
        </p>
      </hgroup>
    </header>
    <LimitsForm saved={@limits}/>
    <TimeZoneForm saved={@time_zone}/>
  </main>
}

view LimitsForm(saved: Limits) {
  var draft = Draft.of(saved)

  <form
    class="card"
    edits={edit @draft}
    key="limits"
    on.submit={
      await Server.office.set_limits(form)
      toasts.show("The limits have been saved.", kind: :success)
    }
  >
    <h2>"Time between checks"</h2>
    <div class="columns limits">
      <DaysField label="Shortest" value={edit @draft.shortest}/>
      <DaysField label="For a new page" value={edit @draft.starting}/>
      <DaysField label="Longest" value={edit @draft.longest}/>
    </div>
    if @draft.value() is some(limits) {
      <dl class="ladders">
        <Ladder
          label="If it's right every time"
          steps={limits.ladder(days => limits.doubled(days))}
        />
        <Ladder
          label="If it's wrong every time"
          steps={limits.ladder(days => limits.halved(days))}
        />
      </dl>
      if limits != saved { <QueueWarning tried={limits}/> }
    }
    <footer><button class="primary">"Save limits"</button></footer>
  </form>
}

view DaysField(label: Str, ...input) {
  <div>
    <label>
      {label}
      <span class="input">
        <input aria-label={label} inputmode="numeric" required .../><span>"days"</span>
      </span>
    </label>
  </div>
}

view Ladder(label: Str, steps: List<Int>) {
  <dt>{label}</dt>
  <dd>"{steps.map(days => "{days}").join(" → ")} days"</dd>
}

view QueueWarning(tried: Limits) {
  live counts = Server.office.try_limits(tried)

  if @counts is some(due) and due.as_tried != due.as_saved {
    <p class="alert warning" role="status">
      "These limits would leave {due.as_tried.with_noun("page", "pages")} due now, instead of {due.as_saved}."
    </p>
  }
}

fn zone_option(name: Str) -> combobox.Option {
  combobox.Option { value: name, label: name.replace("_", " ") }
}

view TimeZoneForm(saved: Text) {
  var draft = Draft.of(some(saved))
  var typed = ""
  live found = Server.office.find_time_zones(@typed)

  <form
    class="card"
    edits={edit @draft}
    key="time zone"
    on.submit={
      await Server.office.set_time_zone(form)
      toasts.show("The time zone has been saved.", kind: :success)
    }
  >
    <h2>"The office's day"</h2>
    <p class="muted">"Pages fall due at midnight in this time zone. Type a city to find yours."</p>
    <combobox.SelectField
      aria-label="Time zone"
      value={edit @draft}
      required
      saved={zone_option(saved)}
      options={@found.map(names => names.map(name => zone_option(name)))}
      on.search={@typed = value}
    />
    <footer><button>"Save time zone"</button></footer>
  </form>
}
