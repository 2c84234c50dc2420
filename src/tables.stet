// The tables. Each takes the row that was selected, and returns the one that is now.
import extra/term_ui as ui
import extra/tui { Style }
import ./cartons { Row }
import ./figures
import ./shipment { Shipment }

const carton_columns = [
  ui.TableColumn { title: "Cartons", width: :fixed(9) },
  ui.TableColumn { title: "Count", width: :fixed(5), align: :right },
  ui.TableColumn { title: "In each carton" },
  ui.TableColumn { title: "Size", width: :fixed(14) },
  ui.TableColumn { title: "Each", width: :fixed(9), align: :right },
  ui.TableColumn { title: "Total kg", width: :fixed(9), align: :right },
]

pub fn carton_table(shipment: Shipment, selected: Size) -> Size {
  chosen = ui.table_list(
    "cartons",
    carton_columns,
    shipment.rows.size,
    selected,
    (index, column) => {
      ui.label(carton_cell(shipment.rows[index], column), align: carton_columns[column].align)
    },
  )

  if shipment.rows.get(chosen) is some(row) {
    ui.text(carton_detail(row), style: Style { dim: true })
  }

  chosen
}

fn carton_cell(row: Row, column: Size) -> Text {
  match column {
    0 => row.numbers.text()
    1 => "{row.numbers.count()}"
    2 => cartons.describe_contents(row.carton.contents)
    3 => row.carton.size.text()
    4 => row.carton.gross.text()
    else => figures.kilograms(row.weight())
  }
}

// A narrow table cuts its cells short, so the selected row is written out below it.
fn carton_detail(row: Row) -> Text {
  contents = cartons.describe_contents(row.carton.contents)
  totals = "{figures.kilograms(row.weight())} kg and {figures.cubic_meters(row.volume())} m³"
  "{row.numbers.text()}: {contents} in each. {row.carton.size.text()}. In all {totals}."
}

const invoice_columns = [
  ui.TableColumn { title: "Product", width: :fixed(16) },
  ui.TableColumn { title: "Description" },
  ui.TableColumn { title: "Invoiced", width: :fixed(11), align: :right },
]

pub fn invoice_table(shipment: Shipment, selected: Size) -> Size {
  ui.table_list("invoice", invoice_columns, shipment.invoice.size, selected, (index, column) => {
    line = shipment.invoice[index]
    match column {
      0 => ui.label(line.product)
      1 => ui.label(line.description)
      else => ui.label(line.quantity.with_commas(), align: :right)
    }
  })
}
