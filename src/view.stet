// The screen as a whole, and its keys.
import extra/term_ui as ui
import ./app { App }
import ./form_view
import ./tables

// This runs again after every key or timer, so it changes the state only inside handlers.
pub fn show(edit app: App) {
  ui.column(padding: (1, 0), () => {
    app.selected = tables.invoice(app.shipment, app.selected)
    ui.key_help()
  })

  if ui.is_pressed(:char('a'), help: "add") { app.add() }
  if ui.is_pressed(:char('e'), help: "edit") or ui.is_pressed(:enter) { app.edit_selected() }
  if ui.is_pressed(:char('d'), help: "delete") { app.delete_selected() }
  if ui.is_pressed(:char('q'), help: "quit") { ui.quit() }
  form_view.show(edit app)
}
