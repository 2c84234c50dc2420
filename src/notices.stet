// What the screen says of a change, in its form's preview and once it's made. A key's fixed reply,
// such as "Undone.", is with its action in app.stet.
import ./building { Summary }
import ./cartons { place_name }
import ./consignment
import ./figures
import ./forms { Change }
import ./measuring { is_size_stale }
import ./pallets { Pallet }
import ./shipment { Shipment }

// Longer lists are cut short, so that a build's notice leaves room for the rest of the screen.
const left_out_width = 44
const reminder_width = 24

// Says what a change would do.
pub fn preview(before: Shipment, change: Change) -> Text {
  build = change.build else return effect(before, change.shipment)
  built = build.pallets.size.with_noun("pallet", "pallets")
  skipped = cartons.count(build.left_out).with_noun("carton", "cartons")
  "Builds {built}, with {skipped} left out.\n{short_effect(before, change.shipment)}"
}

// Says what a change has done.
pub fn report(before: Shipment, change: Change) -> Text {
  build = change.build else return effect(before, change.shipment)
  "{what_was_built(build)} {short_effect(before, change.shipment)}"
}

fn what_was_built(build: Summary) -> Text {
  names = match build.pallets {
    [] => panic("a build that loads nothing is refused")
    [only] => place_name(only)
    [first, .., last] => "{place_name(first)}-{place_name(last)}"
  }

  if build.left_out.is_empty() { return "Built {names}." }
  left_out = figures.cut_short(cartons.describe_numbers(build.left_out), left_out_width)
  "Built {names}. Left out: {left_out}."
}

// Warns of measurements that a change leaves out of date, and says what it does to the freight.
fn effect(before: Shipment, after: Shipment) -> Text {
  reminder(pallets_to_measure(before, after)) + freight_effect(before, after)
}

// The same, with a long list of pallets cut short.
fn short_effect(before: Shipment, after: Shipment) -> Text {
  names = figures.cut_short(pallets_to_measure(before, after), reminder_width)
  reminder(names) + freight_effect(before, after)
}

fn reminder(names: Str) -> Text {
  if names.is_empty() { "" } else { "Update the loaded size of {names}. " }
}

// Lists them as in "P1, P4".
fn pallets_to_measure(before: Shipment, after: Shipment) -> Text {
  stale = after.pallets.filter(pallet => needs_reminder(pallet, before, after))
  stale.map(pallet => place_name(pallet.number)).join(", ")
}

// Says whether a change gave this pallet a new load, which its measured size doesn't belong to.
fn needs_reminder(pallet: Pallet, before: Shipment, after: Shipment) -> Bool {
  if pallet.measured is none { return false }
  was = before.pallets.first_where(other => other.number == pallet.number) else return false
  load = after.rows_at(pallet.number)
  is_size_stale(pallet, load) and pallet.shape(load) != was.shape(before.rows_at(pallet.number))
}

// Says what a change does to the freight, or nothing if there's no carrier.
pub fn freight_effect(before: Shipment, after: Shipment) -> Text {
  (some(carrier), some(now)) = (after.carrier, consignment.quote_for(after)) else return ""
  weight = "{figures.kilograms(now.chargeable)} kg"
  cost = "{carrier.currency} {figures.money(now.charge)}"
  if before.carrier?.currency != carrier.currency { return "Freight: {weight}, {cost}." }

  was = consignment.quote_for(before) else panic("it has a carrier")
  if (was.chargeable, was.charge) == (now.chargeable, now.charge) {
    return "Freight stays at {weight}, {cost}."
  }

  difference = "{if now.charge < was.charge { "-" } else { "+" }}{figures.money((now.charge - was.charge).abs())}"
  "Freight: {figures.kilograms(was.chargeable)} → {weight}, {cost} ({difference})."
}
