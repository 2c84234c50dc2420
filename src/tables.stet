// The tables. Each takes the row that was selected, and returns the one that is now.
import extra/term_ui as ui
import ./shipment { Shipment }

const invoice_columns = [
  ui.TableColumn { title: "Product", width: :fixed(16) },
  ui.TableColumn { title: "Description" },
  ui.TableColumn { title: "Invoiced", width: :fixed(11), align: :right },
]

pub fn invoice(shipment: Shipment, selected: Size) -> Size {
  ui.table_list("invoice", invoice_columns, shipment.invoice.size, selected, (index, column) => {
    line = shipment.invoice[index]
    match column {
      0 => ui.label(line.product)
      1 => ui.label(line.description)
      else => ui.label(line.quantity.with_commas(), align: :right)
    }
  })
}
