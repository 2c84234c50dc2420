// The files in a shipment's folder: the shipment itself, which is JSON, and its exports.
import io
import json { Json }
import ./export
import ./packing_list { PackingList }
import ./shipment { Shipment }

// What's read is tested against Shipment's claims, but being final has to be earned again.
data Saved { is_final: Bool, shipment: Shipment }
Saved is Json { is_saved = true }

pub data NotReady {}

NotReady is Shown {
  fn text(self) -> LogLine { "it's marked final, but it doesn't pass the checks" }
}

pub fn encode(list: PackingList) -> Text {
  json.pretty(json.encode(Saved { is_final: list.is_final, shipment: list.shipment })) + "\n"
}

fn decode(bytes: [u8]) -> PackingList {
  saved = json.decode_saved<Saved>(bytes)
  var shipment = copy saved.shipment

  // Earlier versions saved a measured size without its load.
  for at, pallet in saved.shipment.pallets {
    if pallet.measured is not none and pallet.measured_with is none { shipment.confirm_size(at) }
  }

  if not saved.is_final { return PackingList.draft(shipment) }
  PackingList.final(shipment) else fail NotReady {}
}

// A folder with no file holds a new shipment.
pub fn load(folder: Path) -> PackingList {
  claim never uses files except [io.read]

  // A file that's there is never taken for a new shipment, which would be saved over it.
  claim if succeeds {
    decode returned _ or io.read failed io.Error { reason: :missing, .. }
  }

  bytes = io.read("{folder}/shipment.json") catch io.Error { reason: :missing, .. } {
    return PackingList.draft(Shipment.new())
  }

  decode(bytes)
}

pub fn save(folder: Path, list: PackingList) { io.save("{folder}/shipment.json", encode(list)) }

pub fn save_exports(folder: Path, list: PackingList) {
  io.save("{folder}/packing-list.csv", export.to_csv(list))
  io.save("{folder}/packing-list.txt", export.to_text(list))
}

// Says whether either file holds anything but what `save_exports` would write, or can't be read.
pub fn is_export_out_of_date(folder: Path, list: PackingList) -> Bool {
  claim never uses files except [io.stat, io.read]

  differs("{folder}/packing-list.csv", () => export.to_csv(list))
    or differs("{folder}/packing-list.txt", () => export.to_text(list))
}

// A large list takes a while to export, so that's only done if there's a file to compare it with.
fn differs(file: Path, expected: fn() -> Text) -> Bool {
  found = (io.stat(file) catch _ { return true }) else return false

  // Reading a named pipe would wait for a writer.
  if found.kind is not :file { return true }
  held = io.read(file) catch _ { return true }
  held != expected().bytes
}
