// The export's Products section, for lists that are typed at the screen.
import ./app { App }
import ./cartons { Row }
import ./export
import ./fill
import ./helpers { Desk }
import ./packing_list { PackingList }
import ./samples

fn Desk.csv(self) -> Text { export.to_csv(@app.list.value) }

// The section's lines, from its header on.
fn products_in(file: Str) -> List<Text> {
  lines = file.lines().map(line => "{line}")
  below = lines[(lines.find("Products") else panic("there's no such section")) + 1..]
  copy below[..below.find("") else below.size]
}

fn Desk.products(self) -> List<Text> { products_in(@csv()) }

fn mugs_and_teapots() -> Desk {
  var desk = Desk.new()
  _ = desk.press(fill.add_invoice_line("MUG", "960", description: "Mug"))
  _ = desk.press(fill.add_invoice_line("POT", "120", description: "Teapot"))
  _ = desk.press(fill.add_cartons("1-40", "MUG x 24", gross: "11.2 kg"))
  _ = desk.press(fill.add_cartons("41-50", "POT x 12", gross: "31 lb"))
  desk
}

test "each product has its cartons and their weight in both files, with no carrier's terms" {
  desk = mugs_and_teapots()
  expect desk.products() == [
    "Product,Description,Invoiced,Packed,Cartons,Gross kg",
    "MUG,Mug,960,960,40,448.000",
    "POT,Teapot,120,120,10,140.610",
    "Total,,1080,1080,50,588.610",
  ]
  expect products_in(export.to_text(desk.app.list.value)) == [
    "Product  Description  Invoiced  Packed  Cartons  Gross kg",
    "MUG      Mug               960     960       40   448.000",
    "POT      Teapot            120     120       10   140.610",
    "Total                     1080    1080       50   588.610",
  ]
}

test "the figures follow the invoice and the cartons, and not the pallets" {
  var desk = mugs_and_teapots()
  before = desk.products()
  _ = desk.press(fill.add_pallet("1-45", tare: "20 kg"))
  expect desk.csv().contains("Total,,50,,588.610,20.000,608.610,") and desk.products() == before

  _ = desk.press(fill.usual_carrier())
  _ = desk.press(fill.limits("", "200 kg"))
  expect desk.press(fill.build_pallets("1-50")).contains("Built P1-P4.")
  expect desk.products() == before

  // A product that's on two invoice lines has one line here.
  _ = desk.press(fill.add_invoice_line("MUG", "60"))
  _ = desk.press(fill.add_cartons("51-55", "MUG x 12", gross: "5750 g"))
  expect desk.products()[1..] == [
    "MUG,Mug,1020,1020,45,476.750",
    "POT,Teapot,120,120,10,140.610",
    "Total,,1140,1140,55,617.360",
  ]

  // One product isn't packed, and another isn't invoiced.
  _ = desk.press(fill.add_invoice_line("LID", "240", description: "Lid"))
  _ = desk.press(fill.add_cartons("56-63", "COSY x 50", gross: "4.5 kg"))
  expect desk.products()[3..]
    == ["LID,Lid,240,0,0,0.000", "COSY,,0,400,8,36.000", "Total,,1380,1540,63,653.360"]

  // Cartons that share a number each count.
  _ = desk.press(fill.add_cartons("50-52", "POT x 12", gross: "31 lb"))
  expect desk.findings().has("Duplicate: cartons 50-52 are listed more than once.")
  expect desk.products()[2] == "POT,Teapot,120,156,13,182.793"
  expect desk.products().last() == "Total,,1380,1576,66,695.543"
}

const mixed_note: Text =
  "A carton that holds several products is counted and weighed only under Mixed cartons."

test "mixed cartons share one line, whatever they hold, and duplicates each count" {
  var desk = Desk.new()
  _ = desk.press(fill.add_invoice_line("A", "10"))
  _ = desk.press(fill.add_cartons("1-2", "A x 1, B x 2", gross: "3 kg"))
  _ = desk.press(fill.add_cartons("2", "B x 1, C x 1", gross: "10 lb"))
  _ = desk.press(fill.add_cartons("3", "B x 5", gross: "1 kg"))
  expect desk.products()[1..] == [
    "A,,10,2,0,0.000",
    "B,,0,10,1,1.000",
    "C,,0,1,0,0.000",
    "Mixed cartons,,,,3,10.536",
    "Total,,10,13,4,11.536",
    mixed_note,
  ]
  expect products_in(export.to_text(desk.app.list.value)) == [
    "Product        Description  Invoiced  Packed  Cartons  Gross kg",
    "A                                 10       2        0     0.000",
    "B                                  0      10        1     1.000",
    "C                                  0       1        0     0.000",
    "Mixed cartons                                       3    10.536",
    "Total                             10      13        4    11.536",
    mixed_note,
  ]
}

test "every carton number can be at the greatest weight" {
  var desk = Desk.new()
  _ = desk.press(fill.add_invoice_line("A", "999999"))
  _ = desk.press(fill.add_cartons("1-999999", "A x 1", gross: "50000 kg"))
  expect desk.products()[1] == "A,,999999,999999,999999,49999950000.000"
}

// As from a file that was edited by hand, whose rows can be in any order.
fn opened_with(rows: [Row]) -> Desk {
  var shipment = samples.shipment("C 1", []).regrouped(rows, [samples.pallet(1)])
  shipment.carrier = samples.airline()
  var desk = Desk { ..Desk.new(), app: App.new(PackingList.draft(shipment)) }
  _ = desk.press(fill.limits("", "40 kg"))
  desk
}

test "a move that puts the rows in order leaves the products in theirs" {
  var desk = opened_with(samples.rows("3-4", "A 1") + samples.rows("1-2", "B 1"))
  before = desk.products()
  _ = desk.press(fill.move_cartons("1", to: "1"))
  expect desk.app.list.shipment.rows[0].pallet == 1
  expect desk.products() == before
  expect before[1..4] == ["C,,1,0,0,0.000", "B,,0,2,2,20.000", "A,,0,2,2,20.000"]
}

// There are few numbers, so that rows often share them.
type Number = Int where 1 <= it <= 8
data Range { from: Number, to: Number }

fn Range.text(self) -> Text { "{min(@from, @to)}-{max(@from, @to)}" }

table Kind  | contents: Str | gross: Str {
  plain     | "A 2"         | "4 kg"
  mixed     | "A 1, B 4"    | "22 lb"
  reversed  | "B 4, A 1"    | "22 lb"
  invoiced  | "C 1, D 1"    | "90 oz"
  too_heavy | "E 1"         | "21 kg"
}

type Regrouping = load(Range) | set_loose(Range) | add_pallet(Range) | build(Range) | remove_pallet

fn Regrouping.keys(self) -> Text {
  match self {
    :load(range) => fill.move_cartons(range.text(), to: "1")
    :set_loose(range) => fill.move_cartons(range.text(), to: "loose")
    :add_pallet(range) => fill.add_pallet(range.text())
    :build(range) => fill.build_pallets(range.text())
    :remove_pallet => "3d"
  }
}

test "no regrouping changes the section" (packed: [(Range, Kind); 4], steps: [Regrouping; 5]) {
  set_time_limit(120s)
  rows =
    packed.flat_map(((range, kind)) => samples.rows(range.text(), kind.contents, gross: kind.gross))
  var desk = opened_with(rows)
  before = desk.products()
  for step in steps {
    desk.attempt(step.keys())
    expect desk.products() == before
  }
}
