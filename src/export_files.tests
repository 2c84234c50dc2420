// The files that x writes, and the notice that they're out of date.
import server/scenarios { HostProcess }
import ./fill
import ./machine { add_mugs, pack_mugs, press, quit, screen_of, shows, start }
import ./main { on_machine }

const exports: List<Text> = ["job/packing-list.csv", "job/packing-list.txt"]
const ready_list: Text = add_mugs + fill.usual_carrier() + pack_mugs

fn exported() -> List<Text?> { exports.map(name => scenarios.read_file(name)) }

fn is_out_of_date_after(program: HostProcess, keys: Str) -> Bool {
  program.type_text(keys)
  scenarios.wait(1s)
  screen_of(program).contains("Export is out of date: press x")
}

test "x exports the list, and says if it couldn't" with scenarios {
  on_machine(() => {
    program = start()
    press(program, "{add_mugs}x", "Exported a draft")
    press(program, "{pack_mugs}fx", "Exported the final list")
    for name in exports {
      file = scenarios.read_file(name) else panic("it wasn't written")
      expect file.contains("(FINAL)") and file.contains("200.000")
    }

    scenarios.set_disk_fault(:full)
    press(program, "x", "The export failed")
  })
}

test "a measured size that's out of date is warned of after a restart, and in the export"
    with scenarios {
  on_machine(() => {
    first = start()
    first.type_text(fill.add_invoice_line("A", "40") + fill.usual_carrier())
    press(first, fill.add_cartons("1-40", gross: "5kg"), "200 kg")
    press(first, fill.add_pallet("1-40", measured: "120x100x140cm"), "280 kg")
    expect shows(first, "Every quantity matches")
    first.type_text(fill.move_cartons("6-40", to: "loose") + "q")
    expect first.wait_for_exit(5s) == 0

    program = start()
    warning = "P1's load has changed since it was measured."
    expect shows(program, warning) and shows(program, "455 kg")
    press(program, "f", "The list is final, with 1 warning.")
    press(program, "x", "Exported the final list")
    for name in exports {
      expect (scenarios.read_file(name) else panic("it wasn't written")).contains(warning)
    }

    press(program, "f" + fill.move_cartons("6-40", to: "1"), "Every quantity matches")
  })
}

test "she's told while the export differs from the list, and only x writes it" with scenarios {
  on_machine(() => {
    first = start()
    expect not is_out_of_date_after(first, ready_list) and not is_out_of_date_after(first, "f")
    expect exported().all(file => file is none)
    expect not is_out_of_date_after(first, "x")
    sent = exported()
    expect sent.all(file => file is not none)

    for keys in ["f", "1", "2", "3", "4"] { expect is_out_of_date_after(first, keys) }
    expect shows(first, "Every quantity matches")

    // The export has no prices.
    expect is_out_of_date_after(first, fill.carrier(rate: "6"))
    expect not is_out_of_date_after(first, "f") and shows(first, "FINAL")
    expect is_out_of_date_after(first, "f" + fill.edit_cartons(gross: "6kg"))
    quit(first)

    program = start()
    expect is_out_of_date_after(program, "")
    expect is_out_of_date_after(program, "f") and shows(program, "The list is final.")
    expect exported() == sent
    expect not is_out_of_date_after(program, "x")
    expect exported().all(file => file is some(text) and not text.contains("out of date"))
  })
}

test "undo can bring the export up to date, or put it out of date" with scenarios {
  on_machine(() => {
    program = start()
    expect is_out_of_date_after(program, "{ready_list}xd")
    expect not is_out_of_date_after(program, "u")
    expect is_out_of_date_after(program, "u")
  })
}

test "an export that fails leaves the old one out of date" with scenarios {
  on_machine(() => {
    program = start()
    expect is_out_of_date_after(program, "{ready_list}xf")
    scenarios.set_disk_fault(:full)
    expect is_out_of_date_after(program, "x") and shows(program, "The export failed")
    scenarios.set_disk_fault(:ok)
    expect not is_out_of_date_after(program, "x")
  })
}

test "either file is out of date if it was edited or can't be read, but not if it's gone"
    with scenarios {
  on_machine(() => {
    first = start()
    press(first, "{ready_list}x", "Exported")
    quit(first)

    name = exports[each(0, 1)]
    held = scenarios.read_file(name) else panic("it wasn't written")
    damage = each("none", "gone", "longer", "emptied", "a folder")
    if damage is "gone" | "a folder" {
      scenarios.main_host().edit_disk(disk => { _ = disk.files.swap_remove(name) })
    }

    match damage {
      "longer" => scenarios.write_file(name, "{held} ")
      "emptied" => scenarios.write_file(name, "")
      "a folder" => scenarios.write_file("{name}/notes", "")
      else => {}
    }

    expect is_out_of_date_after(start(), "") == (damage is not "none" | "gone")
  })
}

test "an export from before products had cartons and weights is out of date until she presses x"
    with scenarios {
  on_machine(() => {
    first = start()
    press(first, "{ready_list}x", "Exported")
    quit(first)

    current = exported()
    earlier = (current[0] else panic("it wasn't written"))
      .replace("Packed,Cartons,Gross kg", "Packed")
      .replace("1200,1200,50,200.000", "1200,1200")
    scenarios.write_file(exports[0], earlier)

    program = start()
    expect is_out_of_date_after(program, "") and exported()[0] == earlier
    expect not is_out_of_date_after(program, "x") and exported() == current
  })
}

test "a pallet that's over the limits is warned of after a restart, and in the export"
    with scenarios {
  on_machine(() => {
    first = start()
    first.type_text(fill.add_invoice_line("A", "240"))
    press(first, fill.add_cartons("1-240", gross: "11.2kg"), "2,688 kg")
    first.type_text(fill.carrier("6000", rate: "5", max_height: "160cm", max_weight: "1000kg"))
    press(first, fill.add_pallet("1-240"), "2,708 kg")
    quit(first)

    program = start()
    press(program, "f", "The list is final, with 2 warnings.")
    press(program, "x", "Exported the final list")
    for limit in ["height limit of 160 cm", "weight limit of 1000 kg"] {
      warning = "P1 is over the {limit}."
      expect shows(program, warning)
      expect exported().all(file => file is some(text) and text.contains(warning))
    }
  })
}
