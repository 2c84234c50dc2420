// These tests run the real main on a simulated machine, with a terminal and a disk.
import extra/tui
import server/scenarios { HostProcess, becomes_true, run_command, start_command }

const add_mugs = "amug\r\r1200\r"

fn on_machine(scene: fn()) { scenarios.run(main, autostart: false, scene) }

fn shows(program: HostProcess, text: Str) -> Bool {
  becomes_true(5s, () => {
    var pane = tui.Pane.new(80, 24, 0)
    _ = pane.push(program.terminal_output().bytes)
    pane.frame(0).text().contains(text)
  })
}

fn press(program: HostProcess, keys: Str, expected: Str) {
  program.type_text(keys)
  expect shows(program, expected)
}

fn start() -> HostProcess {
  program = start_command("job", has_terminal: true)
  expect shows(program, "Product")
  program
}

test "a change that's on the screen is there after any ending" with scenarios {
  on_machine(() => {
    program = start()
    press(program, add_mugs, "1,200")
    match each("quit", "interrupt", "term", "kill", "power") {
      "quit" => {
        program.type_text("q")
        expect program.wait_for_exit(5s) == 0
      }
      "interrupt" => {
        program.type_text("\x03")
        expect program.wait_for_exit(5s) == 130
      }
      "term" => program.signal(:term)
      "kill" => program.signal(:kill)
      else => scenarios.power_loss()
    }

    scenarios.wait(10s)
    expect shows(start(), "1,200")
  })
}

test "whatever fails while a change is saved, the file has the list from before or after it"
    with scenarios {
  on_machine(() => {
    program = start()
    press(program, add_mugs, "1,200")
    exit_code = simulate(() => {
      program.type_text("alid\r\r3400\rq")
      program.wait_for_exit(20m)
    })

    if exit_code == 1 {
      expect program.terminal_output().contains(`"quantity": 3400`)
    }

    scenarios.power_loss()
    again = start()
    expect shows(again, "1,200")
    if exit_code == 0 { expect shows(again, "3,400") }
  })
}

test "an undone change stays undone, and a final list stays final" with scenarios {
  on_machine(() => {
    program = start()
    press(program, "{add_mugs}2a1-50\rmug 24\r40x30x25cm\r4kg\rff", "a draft again")
    press(program, "u", "Undone")
    scenarios.power_loss()
    expect shows(start(), "FINAL")
  })
}

test "a second run on the same shipment is turned away" with scenarios {
  on_machine(() => {
    first = start()
    second = start_command("job", has_terminal: true)
    second.type_text("alid\r\r5\r")
    press(first, add_mugs, "1,200")
    expect second.wait_for_exit(5s) == 1
    saved = scenarios.read_file("job/shipment.json") else panic("it wasn't saved")
    expect saved.contains("MUG") and not saved.contains("LID")
  })
}

test "a file that can't be read is left alone" with scenarios {
  scenarios.run(main, autostart: false, files: [("job/shipment.json", "shopping list")], () => {
    program = start_command("job", has_terminal: true)
    program.type_text(add_mugs)
    expect program.wait_for_exit(5s) == 1
    expect scenarios.read_file("job/shipment.json") == "shopping list"
  })
}

test "a save that fails is shown, and tried again" with scenarios {
  on_machine(() => {
    program = start()
    scenarios.set_disk_fault(:full)
    press(program, add_mugs, "Not saved")
    scenarios.set_disk_fault(:ok)
    expect becomes_true(5s, () => scenarios.read_file("job/shipment.json") is not none)
  })
}

test "work that still can't be saved at the end is printed" with scenarios {
  on_machine(() => {
    program = start()
    scenarios.set_disk_fault(:full)
    program.type_text("{add_mugs}q")
    expect program.wait_for_exit(5s) == 1
    expect program.terminal_output().contains(`"quantity": 1200`)
  })
}

test "it says so if there's no terminal" with scenarios {
  on_machine(() => {
    result = run_command("job")
    expect result.exit_code == 1 and result.stderr.contains("can't use the terminal")
  })
}

test "x exports the list, and says if it couldn't" with scenarios {
  on_machine(() => {
    program = start()
    press(program, "{add_mugs}x", "Exported a draft")
    press(program, "2a1-50\rmug 24\r40x30x25cm\r4kg\rfx", "Exported the final list")
    for name in ["job/packing-list.csv", "job/packing-list.txt"] {
      exported = scenarios.read_file(name) else panic("it wasn't written")
      expect exported.contains("(FINAL)") and exported.contains("200.000")
    }

    scenarios.set_disk_fault(:full)
    press(program, "x", "The export failed")
  })
}
