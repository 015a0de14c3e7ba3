// What one correction changed.
import locale
import extra/diff_view
import extra/prose_diff { Paragraph }
import ../../share/formatting { LineKind, Span }
import ../../share/wording { Wording }
import ../../src/history
import ./remark_text { RemarkText }
import ./shell { Shell }

view ChangesScreen(id: Text, revision: Int) at "/pages/{id}/changes/{revision}" in Shell {
  live correction = await Server.history.correction(id, revision)
  live made = @correction.event

  <title>"What changed in {@correction.after.title}"</title>
  <main class="flow narrow">
    <header>
      <hgroup>
        <h1>"What changed"</h1>
        <p>
          "Corrected by {@made.name} on {locale.date(@made.day)}. "
          <RemarkText remark={@made.note}/>
        </p>
      </hgroup>
      <a class="button" href="/pages/{id}">"Back to the page"</a>
    </header>
    <div class="card">
      <diff_view.Prose
        before={paragraphs(@correction.before)}
        after={paragraphs(@correction.after)}
        whole_text={true}
      />
    </div>
  </main>
}

fn paragraphs(wording: Wording) -> List<Paragraph> {
  var found: List<Paragraph> = [
    Paragraph { kind: :heading(1), spans: [prose_diff.Span { text: wording.title }] },
  ]
  for block in formatting.blocks(wording.body) {
    for i, line in block.lines {
      label: Text? = if block.kind is :step(first) { "{first + i}." } else { none }
      found.push(Paragraph {
        kind: kind_of(block.kind),
        spans: formatting.spans(line).map(marked),
        label,
      })
    }
  }

  found
}

fn kind_of(kind: LineKind) -> prose_diff.Kind {
  match kind {
    :text => :paragraph
    :heading => :heading(2)
    :step(_) => :numbered(1)
    :bullet => :bullet(1)
    :note => :quote
  }
}

fn marked(span: Span) -> prose_diff.Span {
  marks: List<prose_diff.Mark> = match span.style {
    :plain | :link => []
    :bold => [:bold]
    :code => [:code]
  }

  prose_diff.Span { text: span.text, marks }
}
