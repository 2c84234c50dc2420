// What's in shipment.json after a restart, a crash or a full disk.
import server/scenarios { becomes_true }
import ./fill
import ./machine { add_mugs, pack_mugs, press, shows, start }
import ./main { on_machine }

test "a change that's on the screen is there after any ending" with scenarios {
  on_machine(() => {
    program = start()
    press(program, add_mugs, "1,200")
    match each("quit", "interrupt", "term", "kill", "power") {
      "quit" => {
        program.type_text("q")
        expect program.wait_for_exit(5s) == 0
      }
      "interrupt" => {
        program.type_text("\x03")
        expect program.wait_for_exit(5s) == 130
      }
      "term" => program.signal(:term)
      "kill" => program.signal(:kill)
      else => scenarios.power_loss()
    }

    scenarios.wait(10s)
    expect shows(start(), "1,200")
  })
}

test "whatever fails while a change is saved, the file has the list from before or after it"
    with scenarios {
  on_machine(() => {
    program = start()
    press(program, add_mugs, "1,200")
    exit_code = simulate(() => {
      program.type_text(fill.add_invoice_line("lid", "3400") + "q")
      program.wait_for_exit(20m)
    })

    if exit_code == 1 {
      expect program.terminal_output().contains(`"quantity": 3400`)
    }

    scenarios.power_loss()
    again = start()
    expect shows(again, "1,200")
    if exit_code == 0 { expect shows(again, "3,400") }
  })
}

test "an undone change stays undone, and a final list stays final" with scenarios {
  on_machine(() => {
    program = start()
    press(program, "{add_mugs}{pack_mugs}ff", "a draft again")
    press(program, "u", "Undone")
    scenarios.power_loss()
    expect shows(start(), "FINAL")
  })
}

test "a save that fails is shown, and tried again" with scenarios {
  on_machine(() => {
    program = start()
    scenarios.set_disk_fault(:full)
    press(program, add_mugs, "Not saved")
    scenarios.set_disk_fault(:ok)
    expect becomes_true(5s, () => scenarios.read_file("job/shipment.json") is not none)
  })
}

test "work that still can't be saved at the end is printed" with scenarios {
  on_machine(() => {
    program = start()
    scenarios.set_disk_fault(:full)
    program.type_text("{add_mugs}q")
    expect program.wait_for_exit(5s) == 1
    expect program.terminal_output().contains(`"quantity": 1200`)
  })
}
