// The screen as a whole, and its keys.
import extra/term_ui as ui
import extra/tui { Style }
import ./app { App, Tab }
import ./form_view
import ./freight_view
import ./review { Finding }
import ./styles
import ./tables

const finding_rows = 3

// This runs again after every key or timer, so it changes the state only inside handlers.
pub fn show(edit app: App) {
  ui.column(padding: (1, 0), () => {
    ui.row(() => {
      tab_bar(edit app)
      ui.label(
        "{app.list.shipment.details.invoice_number}  ",
        style: styles.strong,
        align: :right,
        width: :fill,
      )
      status(app)
    })

    app.selected = match app.tab {
      :invoice => tables.invoice_table(app)
      :cartons => tables.carton_table(app)
      :pallets => tables.pallet_table(app)
      :checks => tables.check_list(app)
    }

    if app.tab is not :checks {
      ui.separator()
      first_findings(app.review.findings)
    }

    ui.separator()
    freight_view.show(app.list.shipment.carrier, app.review.value)
    ui.separator()
    if app.saving is :failed(reason) { ui.text("Not saved: {reason}", style: styles.bad) }
    ui.text(app.notice, style: styles.accent)
    ui.key_help()
  })

  if ui.is_pressed(:char('a'), help: "add") { app.add() }
  if ui.is_pressed(:char('e'), help: "edit") or ui.is_pressed(:enter) { app.edit_selected() }
  if ui.is_pressed(:char('d'), help: "delete") { app.delete_selected() }
  if ui.is_pressed(:char('u'), help: "undo") { app.undo() }
  if ui.is_pressed(:char('m'), help: "move") { app.move_cartons() }
  if ui.is_pressed(:char('p'), help: "pallet") { app.add_pallet() }
  if ui.is_pressed(:char('c'), help: "carrier") { app.edit_carrier() }
  if ui.is_pressed(:char('h'), help: "heading") { app.edit_details() }
  if ui.is_pressed(:char('f'), help: if app.list.is_final { "reopen" } else { "final" }) {
    app.toggle_final()
  }

  if ui.is_pressed(:char('x'), help: "export") { app.is_export_due = true }
  if ui.is_pressed(:char('q'), help: "quit") { ui.quit() }
  form_view.show(edit app)
}

fn tab_bar(edit app: App) {
  ui.row(
    gap: 1,
    () => for tab in Tab.all {
      is_showing = tab == app.tab
      ui.row(width: :fit, () => {
        ui.label(" {tab.key} {tab.title} ", style: Style {
          color: :cyan,
          bold: is_showing,
          reverse: is_showing,
        })

        if ui.is_clicked() or ui.is_pressed(:char(tab.key)) { app.show_tab(tab) }
      })
    },
  )
}

fn status(app: App) {
  errors = app.review.count(:error)
  if app.list.is_final {
    ui.label(" FINAL ", style: Style { ..styles.good, bold: true, reverse: true })
  } else if errors == 0 {
    ui.label("DRAFT, ready", style: styles.good)
  } else {
    ui.label("DRAFT, {errors} to fix", style: styles.warning)
  }
}

fn first_findings(findings: [Finding]) {
  if findings.is_empty() { return tables.all_clear() }
  shown = if findings.size > finding_rows { finding_rows - 1 } else { findings.size }
  for finding in findings[..shown] { tables.finding_line(finding) }
  if shown < findings.size {
    ui.label("  Press {Tab.checks.key} to see {findings.size - shown} more.", style: styles.muted)
  }
}
