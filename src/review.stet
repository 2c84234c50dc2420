// All that's worked out from a shipment, and what the clerk should be told about it.
import ./figures
import ./freight { Quote }
import ./numbering { Numbering }
import ./reconcile { Tally }
import ./shipment { Shipment }
import ./units { CubicCentimeters, Grams }

// An error keeps the list from being final, and a warning doesn't.
pub type Severity = error | warning

pub data Finding { severity: Severity, message: Text }

pub data Review {
  tallies: Map<Text, Tally>,
  numbering: Numbering,
  weight: Grams,
  volume: CubicCentimeters,
  quote: Quote?,
  findings: List<Finding> = [],
}

pub fn Review.of(shipment: Shipment) -> Review {
  pieces = shipment.pieces()
  var review = Review {
    tallies: reconcile.tally(shipment.invoice, shipment.rows),
    numbering: numbering.check(shipment.rows),
    weight: freight.total_weight(pieces),
    volume: freight.total_volume(pieces),
    quote: shipment.quote(),
  }

  review.findings = errors(shipment, review) + warnings(review)
  review
}

pub fn Review.count(self, severity: Severity) -> Size {
  @findings.count(finding => finding.severity == severity)
}

fn errors(shipment: Shipment, review: Review) -> List<Finding> {
  var messages = List<Text>()
  if shipment.rows.is_empty() { messages.push("No cartons are listed yet.") }
  for span in review.numbering.duplicates {
    messages.push("Duplicate: {span.subject()} listed more than once.")
  }

  for product, tally in review.tallies {
    if tally.packed == tally.invoiced { continue }
    counts = "{figures.count(tally.packed)} packed, {figures.count(tally.invoiced)} invoiced"
    messages.push("{product} is {verdict(tally)}: {counts}.")
  }

  messages.map(message => Finding { severity: :error, message })
}

fn warnings(review: Review) -> List<Finding> {
  messages = review.numbering.gaps.map(span => "Gap: {span.subject()} not listed.")
  messages.map(message => Finding { severity: :warning, message })
}

pub fn verdict(tally: Tally) -> Text {
  if tally.packed == tally.invoiced { return "matched" }
  if tally.invoiced == 0 { return "not invoiced" }
  difference = figures.count((tally.packed - tally.invoiced).abs())
  if tally.packed < tally.invoiced { "{difference} short" } else { "{difference} over" }
}

// Says what a change does to the freight, or nothing if there's no carrier.
pub fn freight_effect(before: Shipment, after: Shipment) -> Text {
  (some(carrier), some(now)) = (after.carrier, after.quote()) else return ""
  weight = "{figures.kilograms(now.chargeable)} kg"
  cost = "{carrier.currency} {figures.money(now.charge)}"
  if before.carrier?.currency != carrier.currency { return "Freight: {weight}, {cost}." }

  was = before.quote() else panic("it has a carrier")
  if (was.chargeable, was.charge) == (now.chargeable, now.charge) {
    return "Freight stays at {weight}, {cost}."
  }

  difference = "{if now.charge < was.charge { "-" } else { "+" }}{figures.money((now.charge - was.charge).abs())}"
  "Freight: {figures.kilograms(was.chargeable)} → {weight}, {cost} ({difference})."
}
