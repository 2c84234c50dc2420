// Starting the real main, and the README's example. It's also run by saving.tests,
// export_files.tests and outside_changes.tests.
import server/scenarios { run_command, start_command }
import ./fill
import ./helpers { down }
import ./machine { add_mugs, example, press, shows, start }

// This can't be with the other helpers in machine.tests, since main is private to its module.
pub fn on_machine(scene: fn()) { scenarios.run(main, autostart: false, scene) }

test "a second run on the same shipment is turned away" with scenarios {
  on_machine(() => {
    first = start()
    second = start_command("job", has_terminal: true)
    second.type_text(fill.add_invoice_line("lid", "5"))
    press(first, add_mugs, "1,200")
    expect second.wait_for_exit(5s) == 1
    saved = scenarios.read_file("job/shipment.json") else panic("it wasn't saved")
    expect saved.contains("MUG") and not saved.contains("LID")
  })
}

test "a file that can't be read is left alone" with scenarios {
  scenarios.run(main, autostart: false, files: [("job/shipment.json", "shopping list")], () => {
    program = start_command("job", has_terminal: true)
    program.type_text(add_mugs)
    expect program.wait_for_exit(5s) == 1
    expect scenarios.read_file("job/shipment.json") == "shopping list"
  })
}

test "it says so if there's no terminal" with scenarios {
  on_machine(() => {
    result = run_command("job")
    expect result.exit_code == 1 and result.stderr.contains("can't use the terminal")
  })
}

test "the README's walk-through does what it says" with scenarios {
  on_machine(() => {
    scenarios.write_file("job/shipment.json", example)
    program = start()
    expect shows(program, "DRAFT, 2 to fix")
    expect shows(program, "688.5 kg at 3.60 a kg = SGD 2,478.60")

    program.type_text("2" + down.repeat(3))
    press(program, fill.edit_cartons(numbers: "51-60"), "DRAFT, 1 to fix")

    press(program, down + fill.edit_cartons(numbers: "61-68"), "Every quantity matches")
    expect shows(program, "DRAFT, ready") and shows(program, "594.877 kg")
    expect shows(program, "Freight: 688.5 → 693 kg, SGD 2,494.80 (+16.20).")

    press(program, fill.move_cartons("37-40", to: "1"), "Freight stays at 693 kg, SGD 2,494.80.")
    expect shows(program, "624.877 kg") and shows(program, "692.61 kg")

    press(program, fill.limits("160 cm", "400 kg"), "P1 is over the weight limit of 400 kg.")

    build = fill.build_pallets("1-68", base: none, tare: none)
    press(program, fill.unsaved(build), "Builds 3 pallets, with 0 cartons left out.")
    press(program, helpers.save, "Built P1-P3. Freight: 693 → 763 kg, SGD 2,746.80 (+252.00).")
    expect shows(program, "762.88 kg") and shows(program, "732.61 kg")

    press(program, "f", "The list is final.")
    press(program, "x", "Exported the final list")
  })
}

test "the mended example gives customs its 68 cartons, whichever product was typed first"
    with scenarios {
  on_machine(() => {
    scenarios.write_file("job/shipment.json", example)
    program = start()
    contents: Str? = each(none, "LID-03 x 24, MUG-01 x 6")
    program.type_text("2" + down.repeat(3) + fill.edit_cartons("51-60", contents))
    program.type_text(down + fill.edit_cartons("61-68"))
    press(program, "fx", "Exported the final list")

    csv = scenarios.read_file("job/packing-list.csv") else panic("it wasn't written")
    lines = csv.lines().map(line => "{line}")
    expect lines[(lines.find("Products") else panic("there's no such section")) + 2..][..7] == [
      `MUG-01,"Stoneware mug, 350 ml",1020,1020,40,448.000`,
      `POT-02,"Teapot, 1 l",120,120,10,140.610`,
      "LID-03,Bamboo lid,240,240,0,0.000",
      "COSY-04,Quilted tea cosy,400,400,8,36.000",
      "Mixed cartons,,,,10,48.000",
      "Total,,1780,1780,68,672.610",
      "A carton that holds several products is counted and weighed only under Mixed cartons.",
    ]
  })
}
