// Draws the body of a page. share/likeness.stet has to agree with this on what shows.
import ../../share/formatting { Block }

pub view Prose(body: Str) {
  <div class="prose">
    for i, block in formatting.blocks(body) key i { <ProseBlock block={block}/> }
  </div>
}

view ProseBlock(block: Block) {
  match block.kind {
    :text => <p><Lines lines={block.lines}/></p>
    :heading => <h2><Lines lines={block.lines}/></h2>
    :note => <blockquote><Lines lines={block.lines}/></blockquote>
    :step(first) => <ol start={first}><Items lines={block.lines}/></ol>
    :bullet => <ul><Items lines={block.lines}/></ul>
  }
}

view Lines(lines: List<Text>) {
  for i, line in lines key i {
    if i > 0 { <br/> }
    <Spans line={line}/>
  }
}

view Items(lines: List<Text>) {
  for i, line in lines key i { <li><Spans line={line}/></li> }
}

view Spans(line: Str) {
  for i, span in formatting.spans(line) key i {
    match span.style {
      :plain => "{span.text}"
      :bold => <strong>{span.text}</strong>
      :code => <code>{span.text}</code>
      :link => <a href={safe_href(span.text)} target="_blank" rel="noreferrer">{span.text}</a>
    }
  }
}
