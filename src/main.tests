// These tests run the real main on a simulated machine, with a terminal and a disk.
import extra/tui
import server/scenarios { HostProcess, becomes_true, run_command, start_command }
import ./fill
import ./helpers { down }

const add_mugs: Text = fill.add_invoice_line("mug", "1200")
const pack_mugs: Text = fill.add_cartons("1-50", "mug 24", gross: "4kg")

fn on_machine(scene: fn()) { scenarios.run(main, autostart: false, scene) }

fn screen_of(program: HostProcess) -> Text {
  var pane = tui.Pane.new(80, 24, 0)
  _ = pane.push(program.terminal_output().bytes)
  pane.frame(0).text()
}

fn shows(program: HostProcess, text: Str) -> Bool {
  becomes_true(5s, () => screen_of(program).contains(text))
}

fn press(program: HostProcess, keys: Str, expected: Str) {
  program.type_text(keys)
  expect shows(program, expected)
}

fn start() -> HostProcess {
  program = start_command("job", has_terminal: true)
  expect shows(program, "Product")
  program
}

test "a change that's on the screen is there after any ending" with scenarios {
  on_machine(() => {
    program = start()
    press(program, add_mugs, "1,200")
    match each("quit", "interrupt", "term", "kill", "power") {
      "quit" => {
        program.type_text("q")
        expect program.wait_for_exit(5s) == 0
      }
      "interrupt" => {
        program.type_text("\x03")
        expect program.wait_for_exit(5s) == 130
      }
      "term" => program.signal(:term)
      "kill" => program.signal(:kill)
      else => scenarios.power_loss()
    }

    scenarios.wait(10s)
    expect shows(start(), "1,200")
  })
}

test "whatever fails while a change is saved, the file has the list from before or after it"
    with scenarios {
  on_machine(() => {
    program = start()
    press(program, add_mugs, "1,200")
    exit_code = simulate(() => {
      program.type_text(fill.add_invoice_line("lid", "3400") + "q")
      program.wait_for_exit(20m)
    })

    if exit_code == 1 {
      expect program.terminal_output().contains(`"quantity": 3400`)
    }

    scenarios.power_loss()
    again = start()
    expect shows(again, "1,200")
    if exit_code == 0 { expect shows(again, "3,400") }
  })
}

test "an undone change stays undone, and a final list stays final" with scenarios {
  on_machine(() => {
    program = start()
    press(program, "{add_mugs}{pack_mugs}ff", "a draft again")
    press(program, "u", "Undone")
    scenarios.power_loss()
    expect shows(start(), "FINAL")
  })
}

test "a second run on the same shipment is turned away" with scenarios {
  on_machine(() => {
    first = start()
    second = start_command("job", has_terminal: true)
    second.type_text(fill.add_invoice_line("lid", "5"))
    press(first, add_mugs, "1,200")
    expect second.wait_for_exit(5s) == 1
    saved = scenarios.read_file("job/shipment.json") else panic("it wasn't saved")
    expect saved.contains("MUG") and not saved.contains("LID")
  })
}

test "a file that can't be read is left alone" with scenarios {
  scenarios.run(main, autostart: false, files: [("job/shipment.json", "shopping list")], () => {
    program = start_command("job", has_terminal: true)
    program.type_text(add_mugs)
    expect program.wait_for_exit(5s) == 1
    expect scenarios.read_file("job/shipment.json") == "shopping list"
  })
}

test "a save that fails is shown, and tried again" with scenarios {
  on_machine(() => {
    program = start()
    scenarios.set_disk_fault(:full)
    press(program, add_mugs, "Not saved")
    scenarios.set_disk_fault(:ok)
    expect becomes_true(5s, () => scenarios.read_file("job/shipment.json") is not none)
  })
}

test "work that still can't be saved at the end is printed" with scenarios {
  on_machine(() => {
    program = start()
    scenarios.set_disk_fault(:full)
    program.type_text("{add_mugs}q")
    expect program.wait_for_exit(5s) == 1
    expect program.terminal_output().contains(`"quantity": 1200`)
  })
}

test "it says so if there's no terminal" with scenarios {
  on_machine(() => {
    result = run_command("job")
    expect result.exit_code == 1 and result.stderr.contains("can't use the terminal")
  })
}

test "x exports the list, and says if it couldn't" with scenarios {
  on_machine(() => {
    program = start()
    press(program, "{add_mugs}x", "Exported a draft")
    press(program, "{pack_mugs}fx", "Exported the final list")
    for name in ["job/packing-list.csv", "job/packing-list.txt"] {
      exported = scenarios.read_file(name) else panic("it wasn't written")
      expect exported.contains("(FINAL)") and exported.contains("200.000")
    }

    scenarios.set_disk_fault(:full)
    press(program, "x", "The export failed")
  })
}

test "a measured size that's out of date is warned of after a restart, and in the export"
    with scenarios {
  on_machine(() => {
    first = start()
    first.type_text(fill.add_invoice_line("A", "40") + fill.usual_carrier())
    press(first, fill.add_cartons("1-40", gross: "5kg"), "200 kg")
    press(first, fill.add_pallet("1-40", measured: "120x100x140cm"), "280 kg")
    expect shows(first, "Every quantity matches")
    first.type_text(fill.move_cartons("6-40", to: "loose") + "q")
    expect first.wait_for_exit(5s) == 0

    program = start()
    warning = "P1's load has changed since it was measured."
    expect shows(program, warning) and shows(program, "455 kg")
    press(program, "f", "The list is final, with 1 warning.")
    press(program, "x", "Exported the final list")
    for name in ["job/packing-list.csv", "job/packing-list.txt"] {
      expect (scenarios.read_file(name) else panic("it wasn't written")).contains(warning)
    }

    press(program, "fm6-40\r1\r", "Every quantity matches")
  })
}

const exports: List<Text> = ["job/packing-list.csv", "job/packing-list.txt"]
const ready_list: Text = add_mugs + fill.usual_carrier() + pack_mugs

fn exported() -> List<Text?> { exports.map(name => scenarios.read_file(name)) }

fn is_out_of_date_after(program: HostProcess, keys: Str) -> Bool {
  program.type_text(keys)
  scenarios.wait(1s)
  screen_of(program).contains("Export is out of date: press x")
}

fn quit(program: HostProcess) {
  program.type_text("q")
  expect program.wait_for_exit(5s) == 0
}

test "she's told while the export differs from the list, and only x writes it" with scenarios {
  on_machine(() => {
    first = start()
    expect not is_out_of_date_after(first, ready_list) and not is_out_of_date_after(first, "f")
    expect exported().all(file => file is none)
    expect not is_out_of_date_after(first, "x")
    sent = exported()
    expect sent.all(file => file is not none)

    for keys in ["f", "1", "2", "3", "4"] { expect is_out_of_date_after(first, keys) }
    expect shows(first, "Every quantity matches")

    // The export has no prices.
    expect is_out_of_date_after(first, fill.carrier(rate: "6"))
    expect not is_out_of_date_after(first, "f") and shows(first, "FINAL")
    expect is_out_of_date_after(first, "f" + fill.edit_cartons(gross: "6kg"))
    quit(first)

    program = start()
    expect is_out_of_date_after(program, "")
    expect is_out_of_date_after(program, "f") and shows(program, "The list is final.")
    expect exported() == sent
    expect not is_out_of_date_after(program, "x")
    expect exported().all(file => file is some(text) and not text.contains("out of date"))
  })
}

test "undo can bring the export up to date, or put it out of date" with scenarios {
  on_machine(() => {
    program = start()
    expect is_out_of_date_after(program, "{ready_list}xd")
    expect not is_out_of_date_after(program, "u")
    expect is_out_of_date_after(program, "u")
  })
}

test "an export that fails leaves the old one out of date" with scenarios {
  on_machine(() => {
    program = start()
    expect is_out_of_date_after(program, "{ready_list}xf")
    scenarios.set_disk_fault(:full)
    expect is_out_of_date_after(program, "x") and shows(program, "The export failed")
    scenarios.set_disk_fault(:ok)
    expect not is_out_of_date_after(program, "x")
  })
}

test "either file is out of date if it was edited or can't be read, but not if it's gone"
    with scenarios {
  on_machine(() => {
    first = start()
    press(first, "{ready_list}x", "Exported")
    quit(first)

    name = exports[each(0, 1)]
    held = scenarios.read_file(name) else panic("it wasn't written")
    damage = each("none", "gone", "longer", "emptied", "a folder")
    if damage is "gone" | "a folder" {
      scenarios.main_host().edit_disk(disk => { _ = disk.files.swap_remove(name) })
    }

    match damage {
      "longer" => scenarios.write_file(name, "{held} ")
      "emptied" => scenarios.write_file(name, "")
      "a folder" => scenarios.write_file("{name}/notes", "")
      else => {}
    }

    expect is_out_of_date_after(start(), "") == (damage is not "none" | "gone")
  })
}

test "an export from before products had cartons and weights is out of date until she presses x"
    with scenarios {
  on_machine(() => {
    first = start()
    press(first, "{ready_list}x", "Exported")
    quit(first)

    current = exported()
    earlier = (current[0] else panic("it wasn't written"))
      .replace("Packed,Cartons,Gross kg", "Packed")
      .replace("1200,1200,50,200.000", "1200,1200")
    scenarios.write_file(exports[0], earlier)

    program = start()
    expect is_out_of_date_after(program, "") and exported()[0] == earlier
    expect not is_out_of_date_after(program, "x") and exported() == current
  })
}

test "a pallet that's over the limits is warned of after a restart, and in the export"
    with scenarios {
  on_machine(() => {
    first = start()
    first.type_text(fill.add_invoice_line("A", "240"))
    press(first, fill.add_cartons("1-240", gross: "11.2kg"), "2,688 kg")
    first.type_text(fill.carrier("6000", rate: "5", max_height: "160cm", max_weight: "1000kg"))
    press(first, fill.add_pallet("1-240"), "2,708 kg")
    quit(first)

    program = start()
    press(program, "f", "The list is final, with 2 warnings.")
    press(program, "x", "Exported the final list")
    for limit in ["height limit of 160 cm", "weight limit of 1000 kg"] {
      warning = "P1 is over the {limit}."
      expect shows(program, warning)
      expect exported().all(file => file is some(text) and text.contains(warning))
    }
  })
}

const example: [u8] = embed "../examples/tableware/shipment.json"

test "the README's walk-through does what it says" with scenarios {
  on_machine(() => {
    scenarios.write_file("job/shipment.json", example)
    program = start()
    program.type_text("2" + down.repeat(3) + fill.edit_cartons(numbers: "51-60"))
    press(program, down + fill.edit_cartons(numbers: "61-68"), "Every quantity matches")
    program.type_text(fill.move_cartons("37-40", to: "1"))
    press(program, fill.limits("160 cm", "400 kg"), "P1 is over the weight limit")
    press(
      program,
      fill.unsaved(fill.build_pallets("1-68", base: none, tare: none)),
      "Builds 3 pallets",
    )
    press(program, helpers.save, "Built P1-P3.")
    press(program, "f", "The list is final.")
    press(program, "x", "Exported the final list")
  })
}

test "the mended example gives customs its 68 cartons, whichever product was typed first"
    with scenarios {
  on_machine(() => {
    scenarios.write_file("job/shipment.json", example)
    program = start()
    contents: Str? = each(none, "LID-03 x 24, MUG-01 x 6")
    program.type_text("2" + down.repeat(3) + fill.edit_cartons("51-60", contents))
    program.type_text(down + fill.edit_cartons("61-68"))
    press(program, "fx", "Exported the final list")

    lines = (exported()[0] else panic("it wasn't written")).lines().map(line => "{line}")
    expect lines[(lines.find("Products") else panic("there's no such section")) + 2..][..7] == [
      `MUG-01,"Stoneware mug, 350 ml",1020,1020,40,448.000`,
      `POT-02,"Teapot, 1 l",120,120,10,140.610`,
      "LID-03,Bamboo lid,240,240,0,0.000",
      "COSY-04,Quilted tea cosy,400,400,8,36.000",
      "Mixed cartons,,,,10,48.000",
      "Total,,1780,1780,68,672.610",
      "A carton that holds several products is counted and weighed only under Mixed cartons.",
    ]
  })
}

const saved_file = "job/shipment.json"
const changed_outside = "Not saved: the file was changed outside this program"

fn move_file_away() {
  scenarios.main_host().edit_disk(disk => { _ = disk.files.swap_remove(saved_file) })
}

// The carton numbers in the saved file, as in "1-5, 6".
fn saved_cartons() -> Text {
  words = (scenarios.read_file(saved_file) else "").replace(",", "").words().map(word => "{word}")
  List
    .filled_by(words.size, at => at)
    .filter(at => words[at] == `"first":`)
    .map(at => "{words[at + 1]}-{words[at + 3]}")
    .join(", ")
}

test "a shipment that's replaced while it's open is left alone, until it's moved or put back"
    with scenarios {
  on_machine(() => {
    program = start()
    press(program, fill.add_cartons("1-5"), "20 kg")
    own = scenarios.read_file_bytes(saved_file) else panic("it wasn't saved")
    other: List<u8> = each(copy example, copy "not a shipment".bytes)
    scenarios.write_file(saved_file, other)
    press(program, fill.add_cartons("6"), changed_outside)
    scenarios.wait(10s)
    expect shows(program, changed_outside) and scenarios.read_file_bytes(saved_file) == other

    ending = each("quit", "moved away", "put back")
    if ending == "quit" {
      program.type_text("q")
      expect program.wait_for_exit(5s) == 1
      printed = program.terminal_output()
      expect printed.contains(`"last": 5`) and printed.contains(`"last": 6`)
      expect scenarios.read_file_bytes(saved_file) == other
      return
    }

    if ending == "moved away" { move_file_away() } else { scenarios.write_file(saved_file, own) }
    expect becomes_true(3s, () => not screen_of(program).contains("Not saved"))
    expect saved_cartons() == "1-5, 6-6"
    quit(program)
  })
}

test "a file that's replaced by a copy of itself is saved over as usual" with scenarios {
  on_machine(() => {
    program = start()
    press(program, fill.add_cartons("1-5"), "20 kg")
    own = scenarios.read_file_bytes(saved_file) else panic("it wasn't saved")
    move_file_away()
    scenarios.write_file(saved_file, own)
    press(program, fill.add_cartons("6"), "24 kg")
    expect saved_cartons() == "1-5, 6-6" and not screen_of(program).contains("Not saved")
  })
}

test "a file that can't be opened is left alone too, and so is a folder in its place"
    with scenarios {
  on_machine(() => {
    program = start()
    press(program, fill.add_cartons("1-5"), "20 kg")
    move_file_away()
    name = each("job/shipment.json", "job/shipment.json/notes")
    scenarios.write_file(name, "private")
    scenarios.main_host().edit_disk(disk => disk.denied.push(name))
    press(program, fill.add_cartons("6"), changed_outside)
    scenarios.main_host().edit_disk(disk => disk.denied.clear())
    expect scenarios.read_file(name) == "private"
  })
}

test "a save that fails at any point isn't taken for an outside change, and is made good"
    with scenarios {
  on_machine(() => {
    program = start()
    press(program, fill.add_cartons("1-5"), "20 kg")
    (passing, is_followed) = (each(0..=40), each(false, true))
    scenarios.main_host().edit_disk(disk => disk.failing_calls.push(passing))
    press(program, fill.add_cartons("6"), "24 kg")
    if passing == 40 { expect not screen_of(program).contains("Not saved") }  // So none was missed.
    scenarios.main_host().edit_disk(disk => disk.failing_calls.clear())
    if is_followed { press(program, fill.add_cartons("7"), "28 kg") }
    scenarios.wait(3s)
    expect not program.terminal_output().contains("outside")
    expect not screen_of(program).contains("Not saved")
    scenarios.power_loss()
    expect saved_cartons() == if is_followed { "1-5, 6-6, 7-7" } else { "1-5, 6-6" }
  })
}

test "a replacement is seen even if it comes while a slow disk is taking the save" with scenarios {
  on_machine(() => {
    program = start()
    press(program, fill.add_cartons("1-5"), "20 kg")
    scenarios.set_disk_fault(:slow(3s))
    program.type_text(fill.add_cartons("6"))
    scenarios.wait(1s)
    scenarios.write_file(saved_file, "a backup")
    expect shows(program, changed_outside) and scenarios.read_file(saved_file) == "a backup"
  })
}

type Calls = Int where 0 <= it <= 12
type Version = Int where 0 <= it <= 3
type Replacement = example | nonsense | empty | one_digit_edited | backup(Version)

type Event =
  | change
  // Two changes in a row, and each count of the disk's writes and syncs is followed by a failure.
  | change_on_bad_disk([Calls; 3])
  | replace(Replacement)
  | move_away
  | put_back

// What has happened to the folder. `versions` are what the program has left in the file, and
// `other` is what someone else has put there.
data History {
  versions: List<List<u8>>,
  other: List<u8>? = none,
  changes: Int = 0,
  is_unsaved: Bool = false,
}

fn History.own(self) -> List<u8> { @versions[@versions.size - 1] }

fn History.change(edit self, program: HostProcess) {
  (@changes, @is_unsaved) = (@changes + 1, true)
  program.type_text("aNEW-{@changes}\r\r1\r")
  scenarios.wait(500ms)
}

fn History.write(edit self, contents: [u8]) {
  scenarios.write_file(saved_file, contents)
  @other = if contents == @own() { none } else { copy contents }
}

fn History.play(edit self, program: HostProcess, event: Event) {
  match event {
    :change => @change(program)
    :change_on_bad_disk(counts) => {
      scenarios.main_host().edit_disk(disk => { disk.failing_changes = counts.map(n => Int(n)) })
      for _ in 0..2 { @change(program) }
      scenarios.main_host().edit_disk(disk => disk.failing_changes.clear())
    }
    :replace(:example) => @write(example)
    :replace(:nonsense) => @write("not a shipment")
    :replace(:empty) => @write("")
    :replace(:one_digit_edited) => @write(@own().replace("1020", "1021"))
    :replace(:backup(at)) => @write(@versions[at % @versions.size])
    :move_away => {
      move_file_away()
      @other = none
    }
    :put_back => @write(@own())
  }
}

test "no save writes over another's file, and every other save is made" (events: [Event; 6])
    with scenarios {
  set_time_limit(120s)
  on_machine(() => {
    // It isn't laid out as the program would write it.
    var history = History { versions: [concat([example, "\n"])] }
    scenarios.write_file(saved_file, history.own())
    program = start()
    for event in events {
      history.play(program, event)
      scenarios.wait(3s)
      held = scenarios.read_file_bytes(saved_file)
      if history.other is some(other) {
        expect held == other
      } else if history.is_unsaved {
        expect held is some(saved) and saved.contains(`"NEW-` + "{history.changes}\"")
        history.versions.push(held else [])
        history.is_unsaved = false
      }

      screen = screen_of(program)
      expect screen.contains("Not saved") == history.is_unsaved
      expect screen.contains(changed_outside) == history.is_unsaved
    }
  })
}
