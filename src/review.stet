// All that's worked out from a shipment, and what the clerk should be told about it.
import ./boxes { RoundedBox }
import ./cartons { Row, count_of, fits_in_memory }
import ./consignment {
  exact_loaded_volume, is_quoted_by, loaded_volume, loaded_weight, shipped_volume, shipped_weight,
}
import ./figures
import ./freight { Pieces, Quote }
import ./limits { Limits }
import ./measuring { is_measured_in_full, is_measured_too_small, is_measured_with, is_size_stale }
import ./numbering { Numbering }
import ./packing_list { is_ready }
import ./pallets { Pallet }
import ./reconcile { Tally }
import ./shipment { Shipment }
import ./units { CubicCentimeters, Grams, rounded_volume }

// An error keeps the list from being final, and a warning doesn't.
pub type Severity = error | warning

pub data Finding { severity: Severity, message: Text }

pub data LoadedPallet {
  pallet: Pallet,
  numbers: Text,
  carton_count: Int,
  is_measured_too_small: Bool,
  is_size_stale: Bool,
  broken_limits: Limits,
  box: RoundedBox,
  piece: Pieces,
}

spec fn LoadedPallet.describes(self, pallet: Pallet, load: [Row], allowed: Limits) -> Bool {
  require fits_in_memory(load)

  @pallet == pallet
    and @carton_count == load.sum(row => count_of(row))
    and @piece.weight == loaded_weight(pallet, load)
    and @piece.volume == loaded_volume(pallet, load)
    and @piece.exact_volume == exact_loaded_volume(pallet, load)
    and @piece.volume == rounded_volume(@box.length, @box.width, @box.height)
    and (@is_measured_too_small or is_measured_in_full(pallet, load))
    and (@is_size_stale or @carton_count == 0 or is_measured_with(pallet, load))
    and (@broken_limits.height is none) == (load.size == 0 or allowed.allow_height(pallet, load))
    and (@broken_limits.weight is none) == (load.size == 0 or allowed.allow_weight(pallet, load))
}

fn LoadedPallet.of(pallet: Pallet, load: [Row], allowed: Limits) -> LoadedPallet {
  claim result.describes(pallet, load, allowed)

  LoadedPallet {
    pallet,
    numbers: cartons.describe_numbers(load),
    carton_count: cartons.count(load),
    is_measured_too_small: is_measured_too_small(pallet, load),
    is_size_stale: is_size_stale(pallet, load),
    broken_limits: if load.is_empty() { Limits {} } else { allowed.broken_by(pallet, load) },
    box: pallet.rounded_box(load),
    piece: consignment.loaded_piece(pallet, load),
  }
}

pub data Review {
  tallies: Map<Text, Tally>,
  numbering: Numbering,
  pallets: List<LoadedPallet>,
  weight: Grams,
  volume: CubicCentimeters,
  quote: Quote?,
  findings: List<Finding> = [],
}

pub fn Review.of(shipment: Shipment) -> Review {
  claim result.weight == shipped_weight(shipment) and result.volume == shipped_volume(shipment)
  claim is_quoted_by(shipment, result.quote)
  claim result.tallies == reconcile.tally(shipment.invoice, shipment.rows)
  claim result.numbering == numbering.check(shipment.rows)
  claim result.pallets.size == shipment.pallets.size and every at, pallet in shipment.pallets {
    result.pallets[at].describes(pallet, shipment.load_of(pallet), shipment.limits())
  }

  // She's shown an error exactly when the list can't be final.
  claim (result.count(:error) == 0) == is_ready(shipment)

  // She's never told that all is well while there's a gap, or while a pallet is quoted for less
  // space than it fills.
  claim if result.findings.is_empty() { result.numbering.gaps.is_empty() }
  claim if result.findings.is_empty() {
    every pallet in shipment.pallets { is_measured_in_full(pallet, shipment.load_of(pallet)) }
  }

  // Nor while a pallet is quoted at a size that was measured with another load.
  claim if result.findings.is_empty() {
    every pallet in shipment.pallets { is_measured_with(pallet, shipment.load_of(pallet)) }
  }

  // Nor while the carrier would turn a loaded pallet away.
  claim if result.findings.is_empty() and shipment.carrier is some(carrier) {
    every pallet in shipment.pallets {
      carrier.limits.allow_height(pallet, shipment.load_of(pallet))
        and carrier.limits.allow_weight(pallet, shipment.load_of(pallet))
    }
  }

  (pieces, loads) = (consignment.pieces_of(shipment), shipment.loads())
  var review = Review {
    tallies: reconcile.tally(shipment.invoice, shipment.rows),
    numbering: numbering.check(shipment.rows),
    pallets: List.filled_by(
      loads.size,
      at => LoadedPallet.of(shipment.pallets[at], loads[at], shipment.limits()),
    ),
    weight: freight.total_weight(pieces),
    volume: freight.total_volume(pieces),
    quote: consignment.quote_for(shipment),
  }

  prove if review.numbering.duplicates.first() is some(span) {
    numbering.times_listed(shipment.rows, span.first) > 1
  }

  review.findings = errors(shipment, review) + warnings(review)
  review
}

pub fn Review.count(self, severity: Severity) -> Size {
  @findings.count(finding => finding.severity == severity)
}

fn errors(shipment: Shipment, review: Review) -> List<Finding> {
  claim every finding in result { finding.severity is :error }
  claim result.is_empty()
    == (shipment.rows.size > 0
      and review.numbering.duplicates.is_empty()
      and review.tallies.all((_, tally) => tally.packed == tally.invoiced))

  var messages = List<Text>()
  if shipment.rows.is_empty() { messages.push("No cartons are listed yet.") }
  for span in review.numbering.duplicates {
    messages.push("Duplicate: {span.subject()} listed more than once.")
  }

  spec was_clear = messages.is_empty()
  for product, tally in review.tallies {
    invariant messages.is_empty()
      == (was_clear and every code, totals in review.tallies {
        _rest.has(code) or totals.packed == totals.invoiced
      })

    if tally.packed == tally.invoiced { continue }
    counts = "{figures.count(tally.packed)} packed, {figures.count(tally.invoiced)} invoiced"
    messages.push("{product} is {verdict(tally)}: {counts}.")
  }

  messages.map(message => Finding { severity: :error, message })
}

spec fn LoadedPallet.is_clear(self) -> Bool {
  @carton_count != 0
    and not @is_measured_too_small
    and not @is_size_stale
    and @broken_limits.is_empty()
}

fn warnings(review: Review) -> List<Finding> {
  claim every finding in result { finding.severity is :warning }
  claim result.size >= review.numbering.gaps.size
  claim if result.is_empty() {
    every loaded in review.pallets { loaded.is_clear() }
  }

  var messages = review.numbering.gaps.map(span => "Gap: {span.subject()} not listed.")
  for at, loaded in review.pallets {
    invariant if messages.is_empty() {
      every earlier in review.pallets[..at] { earlier.is_clear() }
    }

    name = cartons.place_name(loaded.pallet.number)
    if loaded.carton_count == 0 {
      messages.push("{name} is empty, so it's left out of the totals.")
    } else if loaded.is_measured_too_small {
      messages.push("{name}'s loaded size is too small to hold its cartons.")
    }

    if loaded.is_size_stale {
      messages.push("{name}'s load has changed since it was measured.")
    }

    if loaded.broken_limits.height is some(limit) {
      messages.push("{name} is over the height limit of {limit.text()}.")
    }

    if loaded.broken_limits.weight is some(limit) {
      messages.push("{name} is over the weight limit of {limit.text()}.")
    }
  }

  messages.map(message => Finding { severity: :warning, message })
}

pub fn verdict(tally: Tally) -> Text {
  if tally.packed == tally.invoiced { return "matched" }
  if tally.invoiced == 0 { return "not invoiced" }
  difference = figures.count((tally.packed - tally.invoiced).abs())
  if tally.packed < tally.invoiced { "{difference} short" } else { "{difference} over" }
}
