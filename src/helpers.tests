// A clerk at a terminal that isn't there, for the tests of the screen.
import extra/term_ui as ui
import ./app { App }
import ./cartons { Row }
import ./fill
import ./packing_list { PackingList }
import ./shipment { Shipment }
import ./view

pub const up = "\x1b[A"
pub const down = "\x1b[B"
pub const escape = "\x1b"
pub const clear = "\x15"  // Ctrl-U
pub const save = "\x13"   // Ctrl-S

pub data Desk { app: App, session: ui.Session }

pub fn Desk.new() -> Desk {
  Desk { app: App.new(PackingList.draft(Shipment.new())), session: ui.Session.new((80, 24)) }
}

// Types the keys, and returns the screen, with each run of spaces cut down to one.
pub fn Desk.press(edit self, keys: Str) -> Text {
  @session.send_keys(keys)
  frame = @session.render((edit provider) => with ui.View = edit provider { view.show(edit @app) })
  frame.text().lines().map(line => line.words().list().join(" ")).join("\n")
}

// For a generated step, whose form may not open, and is closed again if it's refused.
pub fn Desk.attempt(edit self, keys: Str) {
  (opening, rest) = fill.opening_and_rest(keys)
  _ = @press(opening)
  if @app.form is not none { _ = @press(rest) }
  if @app.form is not none { _ = @press(escape) }
}

// Loose cartons that match the invoice, at 5.00 a kg and with limits of 160 cm and 1000 kg.
pub fn Desk.with_limits(count: Int, size: Str = "40x30x25cm", gross: Str = "11.2kg") -> Desk {
  var desk = Desk.new()
  _ = desk.press(fill.add_invoice_line("A", "{count}") + fill.usual_carrier())
  _ = desk.press(fill.add_cartons("1-{count}", "A x 1", size, gross))
  _ = desk.press(fill.limits("160 cm", "1000 kg"))
  desk
}

pub fn Desk.findings(self) -> List<Text> { @app.review.findings.map(finding => finding.message) }

pub fn Desk.rows(self) -> [Row] { @app.list.shipment.rows }
