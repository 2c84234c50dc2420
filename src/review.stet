// All that's worked out from a shipment, and what the clerk should be told about it.
import ./figures
import ./numbering { Numbering }
import ./reconcile { Tally }
import ./shipment { Shipment }

// An error keeps the list from being final, and a warning doesn't.
pub type Severity = error | warning

pub data Finding { severity: Severity, message: Text }

pub data Review { tallies: Map<Text, Tally>, numbering: Numbering, findings: List<Finding> = [] }

pub fn Review.of(shipment: Shipment) -> Review {
  var review = Review {
    tallies: reconcile.tally(shipment.invoice, shipment.rows),
    numbering: numbering.check(shipment.rows),
  }

  review.findings = errors(shipment, review) + warnings(review)
  review
}

pub fn Review.count(self, severity: Severity) -> Size {
  @findings.count(finding => finding.severity == severity)
}

fn errors(shipment: Shipment, review: Review) -> List<Finding> {
  var messages = List<Text>()
  if shipment.rows.is_empty() { messages.push("No cartons are listed yet.") }
  for span in review.numbering.duplicates {
    messages.push("Duplicate: {span.subject()} listed more than once.")
  }

  for product, tally in review.tallies {
    if tally.packed == tally.invoiced { continue }
    counts = "{figures.count(tally.packed)} packed, {figures.count(tally.invoiced)} invoiced"
    messages.push("{product} is {verdict(tally)}: {counts}.")
  }

  messages.map(message => Finding { severity: :error, message })
}

fn warnings(review: Review) -> List<Finding> {
  messages = review.numbering.gaps.map(span => "Gap: {span.subject()} not listed.")
  messages.map(message => Finding { severity: :warning, message })
}

pub fn verdict(tally: Tally) -> Text {
  if tally.packed == tally.invoiced { return "matched" }
  if tally.invoiced == 0 { return "not invoiced" }
  difference = figures.count((tally.packed - tally.invoiced).abs())
  if tally.packed < tally.invoiced { "{difference} short" } else { "{difference} over" }
}
