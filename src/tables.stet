// The tables. Each returns the line that's selected now.
import extra/term_ui as ui
import ./app { App }
import ./cartons { Row }
import ./figures
import ./freight { Carrier }
import ./notices
import ./review { Finding, LoadedPallet }
import ./styles

const carton_columns = [
  ui.TableColumn { title: "Cartons", width: :fixed(11) },
  ui.TableColumn { title: "Count", width: :fixed(5), align: :right },
  ui.TableColumn { title: "In each carton" },
  ui.TableColumn { title: "Size", width: :fixed(14) },
  ui.TableColumn { title: "Each", width: :fixed(9), align: :right },
  ui.TableColumn { title: "Total kg", width: :fixed(9), align: :right },
  ui.TableColumn { title: "On", width: :fixed(5) },
]

// The header and three rows.
const least_table_height = 4

pub fn carton_table(app: App) -> Size {
  var selected = app.selected
  ui.with_size((_, height) => {
    selected = carton_rows(app)
    row = app.list.shipment.rows.get(selected) else return
    room = max(height - least_table_height, 0)
    ui.column(height: :at_most(room), () => ui.text(carton_detail(row), style: styles.muted))
  })

  selected
}

fn carton_rows(app: App) -> Size {
  rows = app.list.shipment.rows
  ui.table_list("cartons", carton_columns, rows.size, app.selected, (index, column) => {
    row = rows[index]
    if column == 0 and app.review.numbering.duplicates.any(span => span.overlaps(row.numbers)) {
      ui.label("✗ {row.numbers.text()}", style: styles.bad)
    } else {
      ui.label(carton_cell(row, column), align: carton_columns[column].align)
    }
  })
}

fn carton_cell(row: Row, column: Size) -> Text {
  match column {
    0 => row.numbers.text()
    1 => "{row.numbers.count()}"
    2 => cartons.describe_contents(row.carton.contents)
    3 => row.carton.size.text()
    4 => row.carton.gross.text()
    5 => figures.kilograms(row.weight())
    else => cartons.place_name(row.pallet)
  }
}

// A narrow table cuts its cells short, so the selected row is written out below it.
fn carton_detail(row: Row) -> Text {
  contents = cartons.describe_contents(row.carton.contents)
  totals = "{figures.kilograms(row.weight())} kg and {figures.cubic_meters(row.volume())} m³"
  "{row.numbers.text()}: {contents} in each. {row.carton.size.text()}. In all {totals}."
}

const invoice_columns = [
  ui.TableColumn { title: "Product", width: :fixed(14) },
  ui.TableColumn { title: "Description" },
  ui.TableColumn { title: "Quantity", width: :fixed(11), align: :right },
  ui.TableColumn { title: "All packed", width: :fixed(11), align: :right },
  ui.TableColumn { title: "Check", width: :fixed(15) },
]

pub fn invoice_table(app: App) -> Size {
  lines = app.list.shipment.invoice
  ui.table_list("invoice", invoice_columns, lines.size, app.selected, (index, column) => {
    line = lines[index]
    tally = app.review.tallies[line.product]
    match column {
      0 => ui.label(line.product)
      1 => ui.label(line.description)
      2 => ui.label(line.quantity.with_commas(), align: :right)
      3 => ui.label(figures.count(tally.packed), align: :right)
      _ if tally.packed == tally.invoiced =>
        ui.label("✓ {review.verdict(tally)}", style: styles.good)
      else => ui.label("✗ {review.verdict(tally)}", style: styles.bad)
    }
  })
}

const pallet_columns = [
  ui.TableColumn { title: "Pallet", width: :fixed(6) },
  ui.TableColumn { title: "Count", width: :fixed(5), align: :right },
  ui.TableColumn { title: "Cartons" },
  ui.TableColumn { title: "Loaded size, cm", width: :fixed(26) },
  ui.TableColumn { title: "Actual kg", width: :fixed(10), align: :right },
  ui.TableColumn { title: "By volume", width: :fixed(10), align: :right },
]

pub fn pallet_table(app: App) -> Size {
  pallets = app.review.pallets
  selected = ui.table_list(
    "pallets",
    pallet_columns,
    pallets.size,
    app.selected,
    (index, column) => {
      ui.label(
        pallet_cell(pallets[index], app.list.shipment.carrier, column),
        align: pallet_columns[column].align,
      )
    },
  )

  loose = cartons.describe_numbers(app.list.shipment.rows_at(none))
  ui.label("Loose cartons: {if loose.is_empty() { "none" } else { loose }}")
  if pallets.get(selected) is some(loaded) and app.list.shipment.carrier is not none {
    var without = copy app.list.shipment
    without.unload(loaded.pallet.number)
    effect = notices.freight_effect(app.list.shipment, without)
    ui.label(
      "If {cartons.place_name(loaded.pallet.number)} went loose? {effect}",
      style: styles.muted,
    )
  }

  selected
}

fn pallet_cell(loaded: LoadedPallet, carrier: Carrier?, column: Size) -> Text {
  match column {
    0 => cartons.place_name(loaded.pallet.number)
    1 => "{loaded.carton_count}"
    2 => loaded.numbers
    _ if loaded.carton_count == 0 => ""
    3 =>
      "{loaded.box.text()} {if loaded.pallet.measured is none { "estimated" } else { "measured" }}"
    4 => figures.kilograms(loaded.piece.weight)
    else => carrier.map(
      known => figures.kilograms(known.divisor.weight_of(loaded.piece.exact_volume))
    ) else ""
  }
}

pub fn check_list(app: App) -> Size {
  findings = app.review.findings
  if findings.is_empty() { all_clear() }
  ui.list("checks", findings.size, app.selected, index => finding_line(findings[index]))
}

pub fn all_clear() {
  ui.label("✓ Every quantity matches the invoice, with no gaps or duplicates.", style: styles.good)
}

pub fn finding_line(finding: Finding) {
  match finding.severity {
    :error => ui.text("✗ {finding.message}", style: styles.bad)
    :warning => ui.text("! {finding.message}", style: styles.warning)
  }
}
