// Where a checker says whether the page that she's reading is still right.
import calls
import icons { Icon }
import widgets/toasts
import ../../src/pages { Choices, OpenPage }
import ../../src/passes
import ../../src/queue
import ../../src/reviews
import ./words

pub view CheckPanel(page: OpenPage, choices: Choices) {
  live decision = calls.deciding_on(page.version)
  live is_due = page.summary.days_left <= 0

  <form
    class="card check-panel"
    class.due={@is_due}
    on.submit={
      await Server.reviews.confirm(@decision.seen, form)
      form.reset()
      toasts.show("Confirmed. Thank you for checking.", kind: :success)
    }
  >
    <h2>
      if @is_due { "Is this page still right?" } else { "This page isn't due" }
    </h2>
    if choices.may_confirm {
      if not page.doubts.is_empty() {
        <label>
          "Your answer"
          <textarea name="note" rows="2" placeholder="If it's right after all, say why."></textarea>
        </label>
      }
      <div class="choice">
        <button class="primary"><Icon name={icons.check}/>"Confirm it"</button>
        <small>{words.effect(page.summary.interval, choices.if_confirmed)}</small>
      </div>
    } else if @is_due and choices.bar is some(bar) {
      <p class="muted">{bar.message}</p>
    }
    <div class="choice">
      <a class="button" href="/pages/{page.version.id}/correct">
        <Icon name={icons.pencil_line}/>"Correct it"
      </a>
      <small>{words.effect(page.summary.interval, choices.if_corrected)}</small>
    </div>
    if choices.has_passed {
      // The words take the other button's place, so that a double click doesn't undo a pass.
      <div class="choice">
        <p class="passed muted" role="status">"You've said that you can't judge this."</p>
        <button type="button" on.click={await Server.passes.take_back(page.version.id)}>
          "Take back your pass"
        </button>
      </div>
    } else if choices.may_confirm {
      <div class="choice">
        <button type="button" on.click={await Server.passes.pass(page.version.id)}>
          "I can't judge this"
        </button>
      </div>
    }
    if not @is_due or choices.has_passed { <NextDue/> }
  </form>
}

// This leads a checker from one page to the next, until the queue is empty.
view NextDue() {
  live next = Server.queue.next_up()

  <div class="next-due">
    if @next?.first is some(page) {
      <a class="button primary" href="/pages/{page.id}">
        <span>"Next due: {page.title}"</span><Icon name={icons.arrow_right}/>
      </a>
    } else if @next is not none {
      <p class="muted">"Nothing is waiting for you to confirm."</p>
    }
  </div>
}
