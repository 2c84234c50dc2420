// Helpers for the tests that run the real main on a simulated machine, with a terminal and a disk.
import extra/tui
import server/scenarios { HostProcess, becomes_true, start_command }
import ./fill

pub const example: [u8] = embed "../examples/tableware/shipment.json"

pub const add_mugs: Text = fill.add_invoice_line("mug", "1200")
pub const pack_mugs: Text = fill.add_cartons("1-50", "mug 24", gross: "4kg")

pub fn screen_of(program: HostProcess) -> Text {
  var pane = tui.Pane.new(80, 24, 0)
  _ = pane.push(program.terminal_output().bytes)
  pane.frame(0).text()
}

pub fn shows(program: HostProcess, text: Str) -> Bool {
  becomes_true(5s, () => screen_of(program).contains(text))
}

pub fn press(program: HostProcess, keys: Str, expected: Str) {
  program.type_text(keys)
  expect shows(program, expected)
}

pub fn start() -> HostProcess {
  program = start_command("job", has_terminal: true)
  expect shows(program, "Product")
  program
}

pub fn quit(program: HostProcess) {
  program.type_text("q")
  expect program.wait_for_exit(5s) == 0
}
