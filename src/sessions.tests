// Types generated sessions at the screen, and after each step compares the shipment with the plain
// version in model.tests, a carton at a time. The export is compared at the end.
import ./app { Tab }
import ./cartons { Row }
import ./exported
import ./figures
import ./fill
import ./helpers { Desk, down, up }
import ./model { Deck, Goods, HeightLimit, Kind, Model, Packed, Terms, WeightLimit, loose }

// There are few of each, so that steps often name the same cartons and pallets.
type Number = Int where 1 <= it <= 9
type Extra = Int where 0 <= it <= 2
type PalletNumber = Int where 1 <= it <= 3
type Place = Int where 0 <= it <= 3
type Line = Int where 0 <= it <= 5

data Range { first: Number, extra: Extra }
data Ranges { first: Range, second: Range? = none, third: Range? = none }

type Step =
  | bill(Goods, Number)
  | edit_invoice_line(Line, Goods, Number)
  | delete_invoice_line(Line)
  | pack(Ranges, Kind)
  | pack_backward(Range)
  | renumber(Line, Ranges)
  | repack(Line, Kind)
  | delete_row(Line)
  // With no number, she leaves the one that the form starts with.
  | add_pallet(PalletNumber?, Ranges?, Deck)
  | reload(Line, Ranges?)
  | swap_deck(Line, Deck)
  | delete_pallet(Line)
  | move(Ranges, Place)
  | agree(Terms)
  | limit(HeightLimit?, WeightLimit?)
  // With no ranges, she leaves the loose cartons that the form starts with.
  | build(Ranges?, Deck)
  | show_tab(Tab)
  | next_line
  // She presses d wherever the earlier steps have left her.
  | delete_selected
  | toggle_final
  | undo

fn Range.numbers(self) -> List<Int> { List.filled_by(@extra + 1, at => @first + at) }

fn listed(ranges: Ranges?) -> List<Range> {
  typed = ranges else return []
  var all: List<Range> = [typed.first]
  if typed.second is some(range) { all.push(range) }
  if typed.third is some(range) { all.push(range) }
  all
}

fn numbers_in(ranges: Ranges?) -> List<Int> { listed(ranges).flat_map(range => range.numbers()) }

fn text_of(ranges: Ranges?) -> Text {
  listed(ranges).map(range => model.runs(range.numbers())).join(", ")
}

// The clerk, what her shipment should be, and what undo should go back to.
data Session { desk: Desk, model: Model = Model {}, earlier: List<Model> = [] }

// Selects a line, counting round again past the table's end. If it has no lines, this checks that
// there's nothing to edit, and returns none.
fn Session.select(edit self, tab: Tab, line: Int, lines: Int) -> Int? {
  _ = @desk.press("{tab.key}")
  if lines == 0 {
    _ = @desk.press("e")
    expect @desk.app.form is none
    return none
  }

  (from, to) = (@desk.app.selected, line % lines)
  _ = @desk.press(up.repeat(max(from - to, 0)) + down.repeat(max(to - from, 0)))
  to
}

fn cartons_in(row: Row) -> List<Packed> {
  kind = Kind.all.first_where(
    kind => kind.contents == cartons.describe_contents(row.carton.contents)
      and kind.size == row.carton.size.text()
      and kind.gross == row.carton.gross.text()
  ) else panic("no such carton was entered")
  List.filled_by(row.numbers.count(), at => Packed {
    number: row.numbers.first + at,
    kind,
    place: row.pallet else loose,
  })
}

// Selects a row, takes its cartons out of the model, and returns them.
fn Session.take_row(edit self, line: Int) -> List<Packed>? {
  at = try @select(:cartons, line, @desk.rows().size)
  taken = cartons_in(@desk.rows()[at])
  for carton in taken {
    @model.cartons.remove(@model.cartons.find(carton) else panic("it's listed"))
  }

  taken
}

fn Session.select_pallet(edit self, line: Int) -> Int? {
  numbers = @model.pallets.keys().sorted()
  numbers[try @select(:pallets, line, numbers.size)]
}

fn Model.pack(edit self, ranges: Ranges, kind: Kind, place: Int) {
  for number in numbers_in(ranges) { @cartons.push(Packed { number, kind, place }) }
}

// A range that has no cartons at all is refused.
fn Model.can_move(self, ranges: Ranges?) -> Bool {
  listed(ranges).all(range => range.numbers().any(number => @times_listed(number) > 0))
}

fn Model.move(edit self, ranges: Ranges?, place: Int) {
  for edit carton in @cartons {
    if numbers_in(ranges).has(carton.number) { carton.place = place }
  }
}

fn Model.unload(edit self, pallet: Int) {
  for edit carton in @cartons {
    if carton.place == pallet { carton.place = loose }
  }
}

fn Model.confirm(edit self, pallet: Int) { @measured_with[pallet] = @sizes_on(pallet) }

// Presses d, and takes the selected line out of the model, if there is one.
fn Session.delete_selected(edit self) {
  at = @desk.app.selected
  match @desk.app.tab {
    :invoice => if not @model.invoice.is_empty() { @model.invoice.remove(at) }
    :cartons => { _ = @take_row(at) }
    :pallets => if @select_pallet(at) is some(number) {
      @model.unload(number)
      _ = @model.pallets.swap_remove(number)
    }
    :checks => {}
  }

  _ = @desk.press("d")
}

// Types a change, and makes it in the model.
fn Session.change(edit self, step: Step) {
  match step {
    :bill(goods, quantity) => {
      @desk.attempt(fill.add_invoice_line(goods.code, "{quantity}"))
      @model.invoice.push((goods, quantity))
    }
    :edit_invoice_line(line, goods, quantity) => {
      at = @select(:invoice, line, @model.invoice.size) else return
      @desk.attempt(fill.edit_invoice_line(goods.code, "{quantity}"))
      @model.invoice[at] = (goods, quantity)
    }
    :delete_invoice_line(line) => {
      _ = @select(:invoice, line, @model.invoice.size)
      @delete_selected()
    }
    :pack(ranges, kind) => {
      @desk.attempt(fill.add_cartons(text_of(ranges), kind.contents, kind.size, kind.gross))
      @model.pack(ranges, kind, loose)
    }
    :pack_backward(range) => {
      backward = "{range.first + range.extra + 1}-{range.first}"
      @desk.attempt(fill.add_cartons(backward))
    }
    :renumber(line, ranges) => {
      taken = @take_row(line) else return
      @desk.attempt(fill.edit_cartons(numbers: text_of(ranges)))
      @model.pack(ranges, taken[0].kind, taken[0].place)
    }
    :repack(line, kind) => {
      taken = @take_row(line) else return
      @desk.attempt(fill.edit_cartons(contents: kind.contents, size: kind.size, gross: kind.gross))
      @model.cartons += taken.map(carton => Packed { ..carton, kind })
    }
    :delete_row(line) => {
      _ = @select(:cartons, line, @desk.rows().size)
      @delete_selected()
    }
    :add_pallet(chosen, ranges, deck) => {
      typed = chosen.map(number => "{number}")
      @desk.attempt(fill.add_pallet(text_of(ranges), deck.base, deck.tare, deck.measured, typed))
      number: Int = chosen else ((@model.pallets.keys().max() else 0) + 1)
      if @model.pallets.has(number) or not @model.can_move(ranges) { return }
      @model.pallets[number] = deck
      @model.move(ranges, number)
      @model.confirm(number)
    }
    :reload(line, ranges) => {
      number = @select_pallet(line) else return
      @desk.attempt(fill.edit_pallet(load: text_of(ranges)))
      on_it = Set.of(@model.cartons_at(number).map(carton => carton.number))
      if not @model.can_move(ranges) { return }
      sizes = @model.sizes_on(number)
      if Set.of(numbers_in(ranges)) != on_it {
        @model.unload(number)
        @model.move(ranges, number)
      }

      if @model.sizes_on(number) == sizes { @model.confirm(number) }
    }
    :swap_deck(line, deck) => {
      number = @select_pallet(line) else return
      @desk.attempt(fill.edit_pallet(base: deck.base, tare: deck.tare, measured: deck.measured))
      is_retyped = deck.measured != @model.pallets[number].measured
      sizes = @model.sizes_on(number)
      @model.pallets[number] = deck
      if is_retyped or @model.sizes_on(number) == sizes { @model.confirm(number) }
    }
    :delete_pallet(line) => {
      _ = @select_pallet(line)
      @delete_selected()
    }
    :move(ranges, place) => {
      destination = if place == loose { "loose" } else { "{place}" }
      @desk.attempt(fill.move_cartons(text_of(ranges), to: destination))
      if @model.can_move(ranges) and (place == loose or @model.pallets.has(place)) {
        @model.move(ranges, place)
      }
    }
    :agree(terms) => {
      @desk.attempt(
        fill.carrier(
          divisor: terms.divisor,
          rate: "5.25",
          breaks: "45 kg: 4.10",
          minimum: "75",
          step: terms.step,
          basis: terms.basis,
        )
      )
      @model.terms = terms
    }
    :limit(height, weight) => {
      @desk.attempt(fill.limits(height?.typed else "", weight?.typed else ""))
      if @model.terms is not none {
        (@model.height_limit, @model.weight_limit) = (height, weight)
      }
    }
    :build(ranges, deck) => {
      chosen = ranges.map(typed => text_of(typed))
      @desk.attempt(fill.build_pallets(chosen, deck.base, deck.tare))
      if not @model.can_move(ranges) { return }
      numbers = if ranges is none {
        @model.cartons_at(loose).map(carton => carton.number)
      } else {
        numbers_in(ranges)
      }

      // A wrapped deck is a wooden one that's been measured.
      @model.build(numbers, if deck is :wrapped { :wooden } else { deck })
    }
    :show_tab(tab) => { _ = @desk.press("{tab.key}") }
    :next_line => { _ = @desk.press(down) }
    :delete_selected => @delete_selected()
    :toggle_final | :undo => panic("that changes no line")
  }
}

fn Session.take_step(edit self, step: Step) {
  (list, before) = (copy @desk.app.list, copy @model)
  match step {
    :undo => {
      _ = @desk.press("u")
      @model = @earlier.pop() else before
      return
    }
    :toggle_final => {
      _ = @desk.press("f")
      @model.is_final = not before.is_final and before.is_ready()
    }
    else => {
      @change(step)
      if before.is_final { @model = before }
    }
  }

  // Splitting or joining rows is a change to undo as well, though the model has no rows.
  if @desk.app.list != list { @earlier.push(before) }
}

fn in_order(packed: [Packed]) -> List<Packed> {
  packed.sorted_by(carton => (carton.number, Int(carton.kind), carton.place))
}

fn Session.expect_same_shipment(self) {
  shipment = @desk.app.list.shipment
  expect @desk.app.list.is_final == @model.is_final
  expect in_order(shipment.rows.flat_map(cartons_in)) == in_order(@model.cartons)
  expect shipment.rows.map(row => row.numbers.first).is_sorted()
  expect shipment.invoice.map(line => "{line.product} {line.quantity}")
    == @model.invoice.map(((goods, quantity)) => "{goods.code} {quantity}")
  expect shipment.pallets.map(pallet => Int(pallet.number)) == @model.pallets.keys().sorted()
  for pallet in shipment.pallets {
    deck = @model.pallets[pallet.number]
    expect pallet.base.text() == deck.base and pallet.tare.text() == deck.tare
    expect (pallet.measured.map(size => size.text()) else "") == deck.measured
  }
}

// Returns the carton numbers that the findings of one kind name, as in "1-3, 5".
fn Session.flagged(self, kind: Str) -> Text {
  @desk.app.review.findings
    .filter(finding => finding.message.starts_with("{kind}:"))
    .map(finding => copy finding.message.words().list()[2])
    .join(", ")
}

fn Session.expect_same_figures(edit self) {
  expect @flagged("Gap") == model.runs(@model.gaps())
  expect @flagged("Duplicate") == model.runs(@model.duplicates())
  expect @desk.app.review.findings
      .map(finding => finding.message)
      .filter(message => message.contains("has changed"))
    == @model.stale_warnings()
  expect @desk.findings().filter(message => message.contains("limit")) == @model.limit_warnings()
  for goods in Goods.all {
    (packed, invoiced) = (@model.packed(goods), @model.invoiced(goods))
    finding =
      @desk.app.review.findings.first_where(finding => finding.message.starts_with(goods.code))
    expect (finding is none) == (packed == invoiced)
    if finding is some(found) {
      expect found.message.ends_with(": {packed} packed, {invoiced} invoiced.")
    }
  }

  screen = @desk.press("")
  expect screen.contains("DRAFT, ready") == (@model.is_ready() and not @model.is_final)

  total = @model.total()
  expect @desk.app.review.weight == total.grams
  expect @desk.app.review.quote?.actual == @model.terms.map(_ => i128(total.grams))
  (weight, volume) = (figures.kilograms(total.grams), figures.cubic_meters(total.volume))
  terms = @model.terms else {
    expect screen.contains("Actual weight {weight} kg, volume {volume} m³.")
    return
  }

  expect screen.contains("Actual {weight} kg")
    and screen.contains(" {volume} m³ at {terms.divisor}")
  expect screen.contains("By volume {figures.kilograms(terms.by_volume(total))} kg")
  line = screen.lines().first_where(line => line.starts_with("Chargeable")) else panic("it's shown")
  expect line.starts_with("Chargeable {figures.kilograms(@model.chargeable(terms))} kg")
  expect line.ends_with("SGD {figures.money(@model.cents(terms))}")
}

fn Session.play(edit self, steps: [Step]) {
  for step in steps {
    @take_step(step)
    @expect_same_shipment()
    @expect_same_figures()
  }

  exported.expect_same(@desk.app.list.value, @model)
}

fn from(first: Number, extra: Extra) -> Ranges { Ranges { first: Range { first, extra } } }

// A list that's ready to be final, with cartons on two pallets and loose.
fn started(terms: Terms) -> Session {
  var session = Session { desk: Desk.new() }
  session.play([
    :pack(from(1, 2), :plain),
    :pack(from(4, 1), :mixed),
    :pack(from(6, 0), :larger),
    :pack(from(7, 0), :heavier),
    :bill(:mug, 9),
    :bill(:lid, 8),
    :bill(:mug, 3),
    :add_pallet(1, from(3, 1), :wooden),
    :add_pallet(3, from(6, 0), :wrapped),
    :agree(terms),
  ])
  session
}

test "whatever she does, each carton and each figure is as the plain version has it" (
  terms: Terms,
  steps: List<Step>,
) {
  set_time_limit(120s)
  var session = started(terms)
  session.play(steps.first_items(30))
}

// A quick run generates few sessions, so this takes each kind of step on each line.
test "each kind of step does what the plain version does, and undo takes it back" {
  start = started(:courier)
  several = Ranges { ..from(7, 0), second: Range { first: 2, extra: 2 } }
  var steps: List<Step> = [:pack(several, :of_lids), :add_pallet(2, several, :plastic)]
  steps += [:pack_backward(several.first), :add_pallet(none, several, :wooden), :delete_selected]
  for place in 0..=3 { steps.push(:move(several, place)) }
  for line in 0..=5 {
    steps += [:renumber(line, several), :repack(line, :heavier), :delete_row(line)]
  }

  for line in 0..=1 {
    steps += [:edit_invoice_line(line, :lid, 1), :delete_invoice_line(line), :delete_pallet(line)]
    steps += [:reload(line, several), :reload(line, none), :swap_deck(line, :plastic)]
  }

  for step in steps {
    var session = copy start
    session.play([step])
    session.play([:undo])
  }
}

// Generated sessions seldom empty a table, or undo all that they began with.
test "she can delete on any tab until nothing's left, and undo back to a new shipment" {
  var session = started(:airline)
  session.play([:show_tab(each(Tab.all)), :next_line])
  session.play(List.filled(7, Step.delete_selected))
  session.play(List.filled(session.earlier.size + 1, Step.undo))
  expect session.model == Model {}
}

// Generated sessions seldom have one number in two places while its pallet is edited.
test "editing a pallet leaves duplicates where they are, unless its cartons are retyped" {
  var session = started(:airline)
  session.play([:pack(from(3, 0), :of_lids), :swap_deck(0, :plastic), :reload(0, from(3, 1))])
  expect session.model.numbers_at(loose) == "1-3, 5, 7"
  session.play([:reload(0, from(3, 2))])
  expect session.model.numbers_at(loose) == "1-2, 7"
}

// Generated sessions seldom edit a pallet whose size is out of date.
test "each way to edit such a pallet does what the plain version does, and undo takes it back" {
  var start = started(:airline)
  start.play([:move(from(1, 0), 3)])
  expect start.model.stale_warnings().size == 1

  // The first two keep the load's sizes, the third brings the old load back, and the others don't.
  loads: List<Ranges?> = [
    Ranges { ..from(6, 0), second: Range { first: 1, extra: 0 } },
    from(6, 1),
    from(6, 0),
    from(5, 1),
    none,
  ]
  for step in loads.map(load => Step.reload(1, load))
      + Deck.all.map(deck => Step.swap_deck(1, deck)) {
    var session = copy start
    session.play([step, :move(from(6, 0), 3), :move(from(1, 0), loose), :undo, :undo, :undo])
  }
}

// Generated sessions seldom set a limit before they build.
test "any builds under any limits do what the plain version does, and undo takes one back" (
  height: HeightLimit?,
  weight: WeightLimit?,
  first: Step,
  builds: [(Ranges?, Deck); 3],
) {
  set_time_limit(120s)
  var session = started(:courier)
  session.play([:limit(height, weight), first])
  session.play(builds.map(((ranges, deck)) => Step.build(ranges, deck)))
  session.play([:undo])
}

test "no step changes a final list" (step: Step) {
  set_time_limit(120s)
  var session = started(:courier)
  session.play([:toggle_final])
  expect session.desk.app.list.is_final
  session.play([step])
}
