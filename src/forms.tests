import ./freight { Break }
import ./samples
import ./units { Dimensions, Weight }

fn expect_no_change(form: Form, whole: Shipment) { expect form.change_to(whole).shipment == whole }

// Otherwise, mending one field would alter another without her seeing it.
test "a row's or a pallet's form that's saved as it was opened only confirms its size" (
  numbers: Span,
  size: Dimensions,
  gross: Weight,
  pallet: Pallet,
) {
  carton = Carton { contents: cartons.parse_contents("MUG 6, X 999999999"), size, gross }
  var whole = samples.shipment("MUG 240", [Row { numbers, carton }])
  _ = whole.put_pallet(pallet)
  whole.move([numbers], pallet.number)
  expect_no_change(edit_cartons(0, whole.rows[0]), whole)

  var confirmed = copy whole
  measured_with = pallet.measured.map(_ => pallet.shape(whole.rows))
  _ = confirmed.put_pallet(Pallet { ..pallet, measured_with })
  expect edit_pallet(whole, pallet).change_to(whole).shipment == confirmed
  expect_no_change(edit_pallet(confirmed, confirmed.pallets[0]), confirmed)
}

test "a pallet's form moves nothing if it names the same cartons, however they're written" (
  first: Span,
  others: List<Span>,
) {
  ranges = [first] + others
  typed = spans.describe(ranges)
  var whole = samples.shipment("MUG 240", samples.rows("1-999999"))
  _ = whole.put_pallet(samples.pallet(1))
  whole.move(ranges, 1)
  for duplicate in samples.rows(typed, "LID 1") { _ = whole.add_row(duplicate) }

  var form = edit_pallet(whole, whole.pallets[0])
  form.entries[0] = Entry { field: :load, text: typed }
  expect_no_change(form, whole)
}

test "the carrier's form that's saved as it was opened changes nothing" (
  carrier: Carrier,
  tier: Break,
) {
  var whole = Shipment.new()
  whole.carrier = Carrier { ..carrier, currency: "USD", breaks: [tier] }
  expect_no_change(edit_carrier(whole.carrier), whole)
}

test "an invoice line's or the heading's form that's saved as it was opened changes nothing" {
  var whole = samples.shipment("MUG 240, LID 999999999", [])
  whole.invoice[1].description = "Lid, 8 cm"
  whole.details = Details { invoice_number: "INV-7", shipper: "Acme", consignee: "Lim" }
  expect_no_change(edit_invoice_line(1, whole.invoice[1]), whole)
  expect_no_change(edit_details(whole.details), whole)
}
