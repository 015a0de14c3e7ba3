// What a checker would replace by keeping her own wording, after a colleague has corrected the
// page.
import locale
import extra/diff_view
import extra/viewers/diffs
import ../../share/wording { Wording }
import ../../src/history { Event }
import ./remark_text { RemarkText }

// This compares what was typed, and not how it's drawn, so that she can copy a line into her form.
pub view Differences(saved: Wording, correction: Event, title: Str, body: Str) {
  live changed = [("Title", saved.title, title), ("Text", saved.body, body)]
    .filter(((_, theirs, hers)) => theirs != hers)
    .map(((part, theirs, hers)) => diffs.compare(part, "{theirs}\n", "{hers}\n", diffs.Options {}))

  if @changed.is_empty() { return }

  <div class="card stack" role="region" aria-label="How yours differs from the page">
    <h2>"How yours differs from the page"</h2>
    <p>
      "Last corrected by {correction.name} on {locale.date(correction.day)}. "
      <RemarkText remark={correction.note}/>
    </p>
    <p class="muted">
      "Lines marked − are on the page now, and saving yours would replace them with those marked +."
    </p>
    <diff_view.Files files={@changed} layout={:inline}/>
  </div>
}
