// A doubt's reason or a checker's note, wherever it's shown.
import ../../share/blanks { looks_blank }
import ../../src/access { Remark }

pub view RemarkText(remark: Remark, is_quoted: Bool = false) {
  if remark is :open(text) | :hidden(text) and not looks_blank(text) {
    if is_quoted { <q>{text}</q> } else { <span>{text}</span> }
  }
  if remark is :hidden(_) {
    " "
    <span class="badge warning">"Hidden from readers"</span>
  }
  if remark is :withheld { <span class="muted">"Hidden by an admin"</span> }
}
