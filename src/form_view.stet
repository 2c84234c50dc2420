// The dialog in which a form is filled in.
import extra/term_ui as ui
import extra/tui { Style }
import ./app { App }
import ./forms { Form }
import ./styles

pub fn show(edit app: App) {
  preview = app.preview()
  edit form = app.form else return
  var is_submitted = false, is_canceled = false
  ui.dialog("form", copy form.title, width: :fixed(74), () => {
    is_submitted = inputs(edit form)
    ui.separator()
    ui.column(height: :fixed(2), () => {
      focused = form.entries.first_where(entry => ui.has_focus(entry.field.name)) else return
      if app.form_error is some(error) and error.field == focused.field {
        ui.text(error.message, style: styles.bad)
      } else {
        ui.text(focused.field.hint, style: styles.muted)
      }
    })

    preview_rows = if form.purpose is :build { 4 } else { 2 }
    ui.column(height: :fixed(preview_rows), () => ui.text(preview, style: styles.accent))
    if ui.is_pressed(:char('s'), mods: :ctrl) { is_submitted = true }
    if ui.is_pressed(:escape) { is_canceled = true }
    ui.label("Enter next field, or save at the last  Ctrl-S save  Esc cancel")
  })

  if is_canceled { app.form = none }
  if is_submitted {
    app.submit()
    if app.form is not none and app.form_error is some(error) { ui.focus(error.field.name) }
  }
}

// Returns true when Enter is pressed in the last field.
fn inputs(edit form: Form) -> Bool {
  var entered: Size? = none
  for index, edit entry in form.entries {
    ui.row(gap: 1, () => {
      style = Style { color: :cyan, bold: ui.has_focus(entry.field.name) }
      ui.label(entry.field.label, style: style, width: :fixed(15))
      if ui.text_input(entry.field.name, edit entry.text) { entered = index }
    })
  }

  index = entered else return false
  next = form.entries.get(index + 1) else return true
  ui.focus(next.field.name)
  false
}
