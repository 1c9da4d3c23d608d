// What the forms share.
import editing { Draft }
import time
import widgets/dialog
import ../../share/years { year_problem }

// An input and its label. If what's typed is refused, Stet puts the reason after the label, inside
// the div.
pub view Field(label: Str, hint: Str = "", ...input) {
  <div>
    <label>{label} <input .../></label>
    if not hint.is_empty() { <small class="muted">{hint}</small> }
  </div>
}

// Stet stops a short year before the server can, so this gives the server's reason in place of its
// own. `saved` is let through, however early it is.
pub view DateField(label: Str, edit date: Draft<time.Date>, saved: time.Date? = none) {
  live entered = time.Date.parse(@date.text())

  <Field
    label={label}
    type="date"
    value={edit @date}
    form-problem={if @entered is some(day) and day != saved { year_problem(day) } else { none }}
    required
  />
}

pub view FormDialog(title: Str, on.close, children: view()) {
  <dialog.Dialog class="form-dialog" aria-label={title} on.close={on.close()}>
    <h2>{title}</h2>
    children()
  </dialog.Dialog>
}

pub view FormButtons(submit: Str, on.cancel) {
  <footer>
    <button type="button" on.click={on.cancel()}>"Cancel"</button>
    <button class="primary">{submit}</button>
  </footer>
}
