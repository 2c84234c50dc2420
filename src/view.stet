// The screen as a whole, and its keys.
import extra/term_ui as ui
import extra/tui { Run, Style }
import ./app { App, Tab }
import ./form_view
import ./freight_view
import ./review { Finding }
import ./styles
import ./tables

const finding_rows = 3
const how_to_confirm = "To confirm a size, save its pallet's form unchanged: press 3, e and Ctrl-S."

// This runs again after every key or timer, so it changes the state only inside handlers.
pub fn show(edit app: App) {
  ui.column(padding: (1, 0), () => {
    top_line(edit app)
    table_of_tab(edit app)
    if app.tab is not :checks {
      ui.separator()
      first_findings(app.review.findings)
    }

    if app.review.pallets.any(loaded => loaded.is_size_stale) {
      ui.label(how_to_confirm, style: styles.muted)
    }

    ui.separator()
    freight_view.show(app.list.shipment.carrier, app.review.value)
    ui.separator()
    if app.saving is :failed(reason) { ui.text("Not saved: {reason}", style: styles.bad) }
    if app.exported is :out_of_date {
      ui.label("Export is out of date: press x", style: styles.warning)
    }

    ui.text(app.notice, style: styles.accent)
    keys(edit app)
  })

  form_view.show(edit app)
}

fn keys(edit app: App) {
  ui.row(gap: 2, () => {
    if shortcut('a', "add") { app.add() }
    if shortcut('e', "edit") or ui.is_pressed(:enter) { app.edit_selected() }
    if shortcut('d', "delete") { app.delete_selected() }
    if shortcut('u', "undo") { app.undo() }
    if shortcut('m', "move cartons") { app.move_cartons() }
    if shortcut('p', "new pallet") { app.add_pallet() }
    if shortcut('b', "build pallets") { app.build_pallets() }
  })

  ui.row(gap: 2, () => {
    if shortcut('c', "carrier") { app.edit_carrier() }
    if shortcut('h', "heading") { app.edit_details() }
    if shortcut('f', if app.list.is_final { "reopen" } else { "mark final" }) { app.toggle_final() }
    if shortcut('x', "export") { app.is_export_due = true }
    if shortcut('q', "quit") { ui.quit() }
  })
}

// Shows a key and what it does, and returns true when it's pressed. Caps Lock is often on for
// typing product codes, so either case will do.
fn shortcut(key: Char, help: Str) -> Bool {
  ui.styled_text(
    [Run { text: "{key}", style: styles.strong }, Run { text: " {help}", style: styles.muted }],
    wraps: false,
  )
  ui.is_pressed(:char(key)) or ui.is_pressed(:char(key.upper_ascii()))
}

fn top_line(edit app: App) {
  ui.row(() => {
    tab_bar(edit app)
    reference = "{app.list.shipment.details.invoice_number}  "
    ui.label(reference, style: styles.strong, align: :right, width: :fill)
    status(app)
  })
}

fn table_of_tab(edit app: App) {
  app.selected = match app.tab {
    :invoice => tables.invoice_table(app)
    :cartons => tables.carton_table(app)
    :pallets => tables.pallet_table(app)
    :checks => tables.check_list(app)
  }

  shipment = app.list.shipment
  hint = match app.tab {
    :invoice if shipment.invoice.is_empty() =>
      "Press a to add each line of the invoice, and then 2 for the cartons."
    :cartons if shipment.rows.is_empty() =>
      "Press a to add a range of cartons that are packed alike."
    :pallets if shipment.pallets.is_empty() =>
      "Press a to add a pallet, and see what it does to the freight."
    else => return
  }

  ui.label(hint, style: styles.accent)
}

fn tab_bar(edit app: App) {
  ui.row(
    gap: 1,
    () => for tab in Tab.all {
      is_showing = tab == app.tab
      ui.row(width: :fit, () => {
        ui.label(" {tab.key} {tab.title} ", style: Style {
          color: :cyan,
          bold: is_showing,
          reverse: is_showing,
        })

        if ui.is_clicked() or ui.is_pressed(:char(tab.key)) { app.show_tab(tab) }
      })
    },
  )
}

fn status(app: App) {
  errors = app.review.count(:error)
  if app.list.is_final {
    ui.label(" FINAL ", style: Style { ..styles.good, bold: true, reverse: true })
  } else if errors == 0 {
    ui.label("DRAFT, ready", style: styles.good)
  } else {
    ui.label("DRAFT, {errors} to fix", style: styles.warning)
  }
}

fn first_findings(findings: [Finding]) {
  if findings.is_empty() { return tables.all_clear() }
  shown = if findings.size > finding_rows { finding_rows - 1 } else { findings.size }
  for finding in findings[..shown] { tables.finding_line(finding) }
  if shown < findings.size {
    ui.label("  Press {Tab.checks.key} to see {findings.size - shown} more.", style: styles.muted)
  }
}
