// The files in a shipment's folder: the shipment itself, which is JSON, and its exports.
import file_changes { Snapshot }
import io
import json { Json }
import ./export
import ./packing_list { PackingList }
import ./shipment { Shipment }

// What's read is tested against Shipment's claims, but being final has to be earned again.
data Saved { is_final: Bool, shipment: Shipment }
Saved is Json { is_saved = true }

pub data NotReady {}

NotReady is Shown {
  fn text(self) -> LogLine { "it's marked final, but it doesn't pass the checks" }
}

pub fn encode(list: PackingList) -> Text {
  json.pretty(json.encode(Saved { is_final: list.is_final, shipment: list.shipment })) + "\n"
}

fn decode(bytes: [u8]) -> PackingList {
  saved = json.decode_saved<Saved>(bytes)
  var shipment = copy saved.shipment

  // Earlier versions saved a measured size without its load.
  for at, pallet in saved.shipment.pallets {
    if pallet.measured is not none and pallet.measured_with is none { shipment.confirm_size(at) }
  }

  if not saved.is_final { return PackingList.draft(shipment) }
  PackingList.final(shipment) else fail NotReady {}
}

// What this run last read from shipment.json or wrote to it, and what any saves that have failed
// since may have left there. It isn't in the App, since a panic takes that back, but not the file.
port OwnContents {
  has(contents: [u8]) readonly -> Bool
  largest_size() readonly -> Size
  set(contents: [u8])
  add(contents: [u8])
}

shared type Versions { all: List<List<u8>> = [] }

Versions is OwnContents {
  fn has(self, contents: [u8]) -> Bool { @all.any(version => version == contents) }
  fn largest_size(self) -> Size { @all.map(version => version.size).max() else 0 }
  fn set(edit self, contents: [u8]) { @all = [copy contents] }
  fn add(edit self, contents: [u8]) { @all.push_unique(copy contents) }
}

default OwnContents = Versions {}

pub data ChangedOutside {}

ChangedOutside is Shown {
  fn text(self) -> LogLine { "the file was changed outside this program" }
}

// A folder with no file holds a new shipment.
pub fn load(folder: Path) -> PackingList {
  claim never uses files except [io.read]

  // A file that's there is never taken for a new shipment, which would be saved over it.
  claim if succeeds {
    decode returned _ or io.read failed io.Error { reason: :missing, .. }
  }

  bytes = io.read("{folder}/shipment.json") catch io.Error { reason: :missing, .. } {
    return PackingList.draft(Shipment.new())
  }

  OwnContents.set(bytes)
  decode(bytes)
}

pub fn save(folder: Path, list: PackingList) {
  claim never uses files except [io.stat, file_changes.snapshot, Snapshot.replace_if_unchanged]

  // Nothing is replaced but a missing file, or one that was found to hold this run's own contents.
  claim before Snapshot.replace_if_unchanged(replaced, _, _, _) {
    if replaced.bytes is some(held) { OwnContents.has(held) returned true }
  }

  file: Path = "{folder}/shipment.json"
  contents = encode(list)
  found = snapshot(file) catch io.Error { reason: :too_large | :denied, .. } {
    fail ChangedOutside {}
  }

  if found.bytes is some(held) {
    if not OwnContents.has(held) { fail ChangedOutside {} }
    OwnContents.set(held)
  }

  // A save can fail after its contents are in place.
  OwnContents.add(contents)
  found.replace_if_unchanged(file, contents) catch io.Error { reason: :changed, .. } {
    fail ChangedOutside {}
  }

  OwnContents.set(contents)
}

fn snapshot(file: Path) -> Snapshot {
  // Reading a named pipe would wait for a writer.
  if io.stat(file) is some(found) and found.kind is not :file { fail ChangedOutside {} }
  file_changes.snapshot(file, OwnContents.largest_size())
}

pub fn save_exports(folder: Path, list: PackingList) {
  io.save("{folder}/packing-list.csv", export.to_csv(list))
  io.save("{folder}/packing-list.txt", export.to_text(list))
}

// Says whether either file holds anything but what `save_exports` would write, or can't be read.
pub fn is_export_out_of_date(folder: Path, list: PackingList) -> Bool {
  claim never uses files except [io.stat, io.read]

  differs("{folder}/packing-list.csv", () => export.to_csv(list))
    or differs("{folder}/packing-list.txt", () => export.to_text(list))
}

// A large list takes a while to export, so that's only done if there's a file to compare it with.
fn differs(file: Path, expected: fn() -> Text) -> Bool {
  found = (io.stat(file) catch _ { return true }) else return false

  // Reading a named pipe would wait for a writer.
  if found.kind is not :file { return true }
  held = io.read(file) catch _ { return true }
  held != expected().bytes
}
