// The freight, which stays at the foot of the screen so that each change's effect can be seen.
import extra/term_ui as ui
import ./figures
import ./freight { Carrier, Quote }
import ./review { Review }
import ./styles
import ./terms
import ./units { Grams, Weight }

const bar_width = 24

pub fn show(carrier: Carrier?, review: Review) {
  volume = "{figures.cubic_meters(review.volume)} m³"
  (some(agreed), some(quote)) = (carrier, review.quote) else {
    ui.label("Actual weight {figures.kilograms(review.weight)} kg, volume {volume}.")
    return ui.label("Press c to enter the carrier's divisor and rates.", style: styles.muted)
  }

  greater = max(quote.actual, quote.by_volume)
  weight_bar("Actual", quote.actual, greater, "")
  weight_bar(
    "By volume",
    quote.by_volume,
    greater,
    "{volume} at {terms.divisor_text(agreed.divisor)}",
  )
  ui.row(gap: 1, () => {
    ui.label("Chargeable", style: styles.strong, width: :fixed(10))
    ui.label(
      "{figures.kilograms(quote.chargeable)} kg",
      style: styles.strong,
      align: :right,
      width: :fixed(14),
    )
    ui.label(charge_text(agreed, quote), style: styles.strong)
  })

  if agreed.step.unit is :pound | :ounce { in_steps(agreed.step, quote) }
  if agreed.cheaper_break(quote) is some(tier) {
    cost = figures.money(agreed.charge_at(tier))
    ui.label(
      "Booked as {tier.weight.text()}, it would cost only {agreed.currency} {cost}.",
      style: styles.good,
    )
  }
}

// The chargeable weight in the step's own unit. There's no room for it beside the price.
fn in_steps(step: Weight, quote: Quote) {
  weight = figures.in_unit(quote.exact_chargeable, step.unit)
  ui.row(gap: 1, () => {
    ui.label(weight, style: styles.strong, align: :right, width: :fixed(25))
    ui.label("in steps of {step.text()}", style: styles.muted)
  })
}

fn weight_bar(title: Str, weight: Grams, greater: Grams, remark: Str) {
  filled = if greater == 0 { 0 } else { Int(weight * bar_width / greater) }
  ui.row(gap: 1, () => {
    ui.label(title, width: :fixed(10))
    ui.label("{figures.kilograms(weight)} kg", align: :right, width: :fixed(14))
    ui.label(
      "■".repeat(filled),
      style: if weight == greater { styles.accent } else { styles.muted },
      width: :fixed(bar_width),
    )
    ui.label(remark, style: styles.muted)
  })
}

fn charge_text(carrier: Carrier, quote: Quote) -> Text {
  basis = if carrier.basis is :piece { "piece by piece, " } else { "" }
  cost = "{carrier.currency} {figures.money(quote.charge)}"
  if quote.charge > 0 and quote.charge == carrier.minimum.units {
    return "{basis}at the minimum of {cost}"
  }

  "{basis}at {terms.rate_text(carrier.rate_at(quote.exact_chargeable))} a kg = {cost}"
}
