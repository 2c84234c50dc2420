// What happens when someone else changes shipment.json while it's open.
import server/scenarios { HostProcess, becomes_true }
import ./fill
import ./machine { example, press, quit, screen_of, shows, start }
import ./main { on_machine }

const saved_file = "job/shipment.json"
const changed_outside = "Not saved: the file was changed outside this program"

fn move_file_away() {
  scenarios.main_host().edit_disk(disk => { _ = disk.files.swap_remove(saved_file) })
}

// The carton numbers in the saved file, as in "1-5, 6".
fn saved_cartons() -> Text {
  words = (scenarios.read_file(saved_file) else "").replace(",", "").words().map(word => "{word}")
  List
    .filled_by(words.size, at => at)
    .filter(at => words[at] == `"first":`)
    .map(at => "{words[at + 1]}-{words[at + 3]}")
    .join(", ")
}

test "a shipment that's replaced while it's open is left alone, until it's moved or put back"
    with scenarios {
  on_machine(() => {
    program = start()
    press(program, fill.add_cartons("1-5"), "20 kg")
    own = scenarios.read_file_bytes(saved_file) else panic("it wasn't saved")
    other: List<u8> = each(copy example, copy "not a shipment".bytes)
    scenarios.write_file(saved_file, other)
    press(program, fill.add_cartons("6"), changed_outside)
    scenarios.wait(10s)
    expect shows(program, changed_outside) and scenarios.read_file_bytes(saved_file) == other

    ending = each("quit", "moved away", "put back")
    if ending == "quit" {
      program.type_text("q")
      expect program.wait_for_exit(5s) == 1
      printed = program.terminal_output()
      expect printed.contains(`"last": 5`) and printed.contains(`"last": 6`)
      expect scenarios.read_file_bytes(saved_file) == other
      return
    }

    if ending == "moved away" { move_file_away() } else { scenarios.write_file(saved_file, own) }
    expect becomes_true(3s, () => not screen_of(program).contains("Not saved"))
    expect saved_cartons() == "1-5, 6-6"
    quit(program)
  })
}

test "a file that's replaced by a copy of itself is saved over as usual" with scenarios {
  on_machine(() => {
    program = start()
    press(program, fill.add_cartons("1-5"), "20 kg")
    own = scenarios.read_file_bytes(saved_file) else panic("it wasn't saved")
    move_file_away()
    scenarios.write_file(saved_file, own)
    press(program, fill.add_cartons("6"), "24 kg")
    expect saved_cartons() == "1-5, 6-6" and not screen_of(program).contains("Not saved")
  })
}

test "a file that can't be opened is left alone too, and so is a folder in its place"
    with scenarios {
  on_machine(() => {
    program = start()
    press(program, fill.add_cartons("1-5"), "20 kg")
    move_file_away()
    name = each("job/shipment.json", "job/shipment.json/notes")
    scenarios.write_file(name, "private")
    scenarios.main_host().edit_disk(disk => disk.denied.push(name))
    press(program, fill.add_cartons("6"), changed_outside)
    scenarios.main_host().edit_disk(disk => disk.denied.clear())
    expect scenarios.read_file(name) == "private"
  })
}

test "a save that fails at any point isn't taken for an outside change, and is made good"
    with scenarios {
  on_machine(() => {
    program = start()
    press(program, fill.add_cartons("1-5"), "20 kg")
    (passing, is_followed) = (each(0..=40), each(false, true))
    scenarios.main_host().edit_disk(disk => disk.failing_calls.push(passing))
    press(program, fill.add_cartons("6"), "24 kg")
    if passing == 40 { expect not screen_of(program).contains("Not saved") }  // So none was missed.
    scenarios.main_host().edit_disk(disk => disk.failing_calls.clear())
    if is_followed { press(program, fill.add_cartons("7"), "28 kg") }
    scenarios.wait(3s)
    expect not program.terminal_output().contains("outside")
    expect not screen_of(program).contains("Not saved")
    scenarios.power_loss()
    expect saved_cartons() == if is_followed { "1-5, 6-6, 7-7" } else { "1-5, 6-6" }
  })
}

test "a replacement is seen even if it comes while a slow disk is taking the save" with scenarios {
  on_machine(() => {
    program = start()
    press(program, fill.add_cartons("1-5"), "20 kg")
    scenarios.set_disk_fault(:slow(3s))
    program.type_text(fill.add_cartons("6"))
    scenarios.wait(1s)
    scenarios.write_file(saved_file, "a backup")
    expect shows(program, changed_outside) and scenarios.read_file(saved_file) == "a backup"
  })
}

type Calls = Int where 0 <= it <= 12
type Version = Int where 0 <= it <= 3
type Replacement = example | nonsense | empty | one_digit_edited | backup(Version)

type Event =
  | change
  // Two changes in a row, and each count of the disk's writes and syncs is followed by a failure.
  | change_on_bad_disk([Calls; 3])
  | replace(Replacement)
  | move_away
  | put_back

// What has happened to the folder. `versions` are what the program has left in the file, and
// `other` is what someone else has put there.
data History {
  versions: List<List<u8>>,
  other: List<u8>? = none,
  changes: Int = 0,
  is_unsaved: Bool = false,
}

fn History.own(self) -> List<u8> { @versions[@versions.size - 1] }

fn History.change(edit self, program: HostProcess) {
  (@changes, @is_unsaved) = (@changes + 1, true)
  program.type_text(fill.add_invoice_line("NEW-{@changes}", "1"))
  scenarios.wait(500ms)
}

fn History.write(edit self, contents: [u8]) {
  scenarios.write_file(saved_file, contents)
  @other = if contents == @own() { none } else { copy contents }
}

fn History.play(edit self, program: HostProcess, event: Event) {
  match event {
    :change => @change(program)
    :change_on_bad_disk(counts) => {
      scenarios.main_host().edit_disk(disk => { disk.failing_changes = counts.map(n => Int(n)) })
      for _ in 0..2 { @change(program) }
      scenarios.main_host().edit_disk(disk => disk.failing_changes.clear())
    }
    :replace(:example) => @write(example)
    :replace(:nonsense) => @write("not a shipment")
    :replace(:empty) => @write("")
    :replace(:one_digit_edited) => @write(@own().replace("1020", "1021"))
    :replace(:backup(at)) => @write(@versions[at % @versions.size])
    :move_away => {
      move_file_away()
      @other = none
    }
    :put_back => @write(@own())
  }
}

test "no save writes over another's file, and every other save is made" (events: [Event; 6])
    with scenarios {
  set_time_limit(120s)
  on_machine(() => {
    // It isn't laid out as the program would write it.
    var history = History { versions: [concat([example, "\n"])] }
    scenarios.write_file(saved_file, history.own())
    program = start()
    for event in events {
      history.play(program, event)
      scenarios.wait(3s)
      held = scenarios.read_file_bytes(saved_file)
      if history.other is some(other) {
        expect held == other
      } else if history.is_unsaved {
        expect held is some(saved) and saved.contains(`"NEW-` + "{history.changes}\"")
        history.versions.push(held else [])
        history.is_unsaved = false
      }

      screen = screen_of(program)
      expect screen.contains("Not saved") == history.is_unsaved
      expect screen.contains(changed_outside) == history.is_unsaved
    }
  })
}
