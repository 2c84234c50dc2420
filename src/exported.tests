// What the export of the plain version in model.tests should say.
import csv
import ./export
import ./model { Goods, Model, Packed, loose }
import ./packing_list { PackingList }

fn kilograms(grams: Int) -> Text { "{grams / 1000}.{"{grams % 1000}".pad_start(3, '0')}" }

fn cubic_meters(volume: Int) -> Text {
  "{volume / 1_000_000}.{"{volume % 1_000_000}".pad_start(6, '0')}"
}

fn place_name(place: Int) -> Text {
  if place == loose { "loose" } else { "P{place}" }
}

fn grams_of(packed: [Packed]) -> Int { packed.sum(carton => carton.kind.grams) }

fn volume_of(packed: [Packed]) -> Int { packed.sum(carton => carton.kind.volume) }

// The lines for `count` cartons like this one, of which it's the first.
fn carton_lines(carton: Packed, count: Int) -> List<Text> {
  kind = carton.kind
  products = [("MUG", kind.mugs), ("LID", kind.lids)]
    .filter(((_, quantity)) => quantity > 0)
    .map(((code, quantity)) => "{code}|{quantity}|{quantity * count}")
  which = "{carton.number}|{carton.number + count - 1}|{place_name(carton.place)}|{count}"
  size = if kind is :larger { "40.64x30.48x25.4" } else { kind.size.trim_suffix(" cm") }
  weights = "{kilograms(kind.grams)}|{kilograms(kind.grams * count)}"
  ["{which}|{products[0]}|{size}|{weights}|{cubic_meters(kind.volume * count)}"]
    + products[1..].map(product => "||||{product}||||")
}

// The model has no rows, so each printed row has to account for cartons that no other did.
fn expect_same_cartons(lines: [Text], model: Model) {
  var left = copy model.cartons, at = 0
  while at < lines.size - 1 {
    count = lines[at].split('|').list()[3].to_int() else panic("it's a count")
    next =
      lines[at + 1..].find_where(line => not line.starts_with("|")) else panic("there's a total")
    printed = lines[at..at + 1 + next]
    first = left.first_where(carton => carton_lines(carton, count) == printed)
      else panic("no such cartons were entered")
    for number in first.number..first.number + count {
      left.remove(left.find(Packed { ..first, number }) else panic("it isn't in this row"))
    }

    at += printed.size
  }

  expect left.is_empty()
  (all, quantity) = (model.cartons, Goods.all.sum(goods => model.packed(goods)))
  expect lines.last()
    == "Total|||{all.size}|||{quantity}|||{kilograms(grams_of(all))}|{cubic_meters(volume_of(all))}"
}

fn loaded_size(model: Model, number: Int) -> Text {
  deck = model.pallets[number]
  if deck is :wrapped { return deck.measured.trim_suffix(" cm") }
  height = deck.height + model.cartons_at(number).sum(carton => carton.kind.height)
  tenths = if height % 100 == 0 { "" } else { ".{height % 100 / 10}" }
  "{deck.base[..6]}{height / 100}{tenths} (estimated)"
}

fn weights(packed: [Packed], gross: Int, volume: Int) -> Text {
  net = grams_of(packed)
  "{kilograms(net)}|{kilograms(gross - net)}|{kilograms(gross)}|{cubic_meters(volume)}"
}

fn shipped_lines(model: Model) -> List<Text> {
  var lines = List<Text>()
  for place in model.pallets.keys().sorted() + [loose] {
    here = model.cartons_at(place)
    if here.is_empty() { continue }
    which = "{place_name(place)}|No. {model.numbers_at(place)}|{here.size}"
    if place != loose and model.loaded(place) is some(bulk) {
      lines.push("{which}|{loaded_size(model, place)}|{weights(here, bulk.grams, bulk.volume)}")
    } else {
      lines.push("{which}||{weights(here, grams_of(here), volume_of(here))}")
    }
  }

  total = model.total()
  lines + ["Total||{model.cartons.size}||{weights(model.cartons, total.grams, total.volume)}"]
}

fn goods_in(carton: Packed) -> List<Goods> {
  carton.kind.contents.words().filter_map(word => Goods.from_name(word.lower_ascii()))
}

fn count_and_weight(packed: [Packed]) -> Text { "{packed.size}|{kilograms(grams_of(packed))}" }

fn product_line(model: Model, goods: Goods) -> Text {
  alone = model.cartons.filter(carton => goods_in(carton) == [goods])
  "{goods.code}||{model.invoiced(goods)}|{model.packed(goods)}|{count_and_weight(alone)}"
}

fn product_lines(model: Model) -> List<Text> {
  named = Goods.all.filter(goods => model.invoiced(goods) + model.packed(goods) > 0)
  var lines = named.map(goods => product_line(model, goods))
  mixed = model.cartons.filter(carton => goods_in(carton).size > 1)
  if not mixed.is_empty() { lines.push("Mixed cartons||||{count_and_weight(mixed)}") }
  invoiced = named.sum(goods => model.invoiced(goods))
  packed = named.sum(goods => model.packed(goods))
  lines + ["Total||{invoiced}|{packed}|{count_and_weight(model.cartons)}"]
}

fn chargeable_lines(model: Model) -> List<Text> {
  terms = model.terms else return []
  total = model.total()
  grams = [total.grams, terms.by_volume(total), model.chargeable(terms)]
  ["{terms.divisor}|{terms.basis}|{grams.map(kilograms).join("|")}"]
}

// Returns the lines below a section's header, with a bar between the cells.
fn section(rows: [List<Text>], title: Str) -> List<Text> {
  below = rows[(rows.find([title]) else return []) + 2..]
  below[..below.find_where(cells => cells.size == 1) else below.size].map(cells => cells.join("|"))
}

pub fn expect_same(list: PackingList, model: Model) {
  rows = csv.rows(export.to_csv(list), ',')
  expect rows[0] == [if model.is_final { "PACKING LIST (FINAL)" } else { "PACKING LIST (DRAFT)" }]
  expect_same_cartons(section(rows, "Cartons"), model)
  expect section(rows, "As shipped") == shipped_lines(model)
  expect section(rows, "Products").sorted() == product_lines(model).sorted()
  expect section(rows, "Chargeable weight") == chargeable_lines(model)
  expect section(rows, "Remarks").any(line => line.starts_with("error")) == not model.is_ready()
  expect section(rows, "Remarks").filter(line => line.contains("has changed"))
    == model.stale_warnings().map(message => "warning|{message}")
  expect section(rows, "Remarks").filter(line => line.contains("limit"))
    == model.limit_warnings().map(message => "warning|{message}")
}
