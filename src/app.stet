// The state of the interface, and what the clerk can do to it. Nothing here draws or uses a port.
import ./forms { Change, FieldError, Form }
import ./notices
import ./packing_list { PackingList }
import ./review { Review }

const undo_steps = 100

pub table Tab | key: Char | title: Str {
  invoice     | '1'       | "Invoice"
  cartons     | '2'       | "Cartons"
  pallets     | '3'       | "Pallets"
  checks      | '4'       | "Checks"
}

// Whether the file holds the list as it is now. A failure has its reason.
pub type Saving = saved | due | failed(Text)

// What's known of the exported files. They're fine if they match the list, or don't exist.
pub type Exported = unjudged | fine | out_of_date

// The event loop copies this for each key, so its large parts are Frozen.
pub type App {
  pub readonly list: Frozen<PackingList>,
  pub readonly review: Frozen<Review>,
  // The versions that undo goes back through, with the latest last.
  earlier: List<Frozen<PackingList>> = [],
  pub saving: Saving = :saved,
  // The view has no access to files, so it leaves an export for main to write.
  pub is_export_due: Bool = false,
  pub exported: Exported = :unjudged,
  pub readonly tab: Tab = :invoice,
  // The selected line of the tab that's showing.
  pub selected: Size = 0,
  // The line that was selected when she left each of the others.
  left_at: Map<Tab, Size> = Map(),
  pub form: Form? = none,
  // Why the form wasn't accepted the last time that she tried to save it.
  pub form_error: FieldError? = none,
  // What the last key did.
  pub notice: Text = "",
}
  // The figures and the checks on the screen are never those of an earlier version.
  claim identical(@review.value, Review.of(@list.shipment))

pub fn App.new(take list: PackingList) -> App {
  review = Review.of(list.shipment)
  App { list: Frozen.of(list), review: Frozen.of(review) }
}

// Every change to the shipment goes through here.
fn App.commit(edit self, take change: Change) {
  claim if old @list.is_final { @list == old @list } else { @list.shipment == change.shipment }
  claim @list == old @list or @saving is :due
  claim @list == old @list or @exported is :unjudged

  if @list.is_final { return @refuse_as_final() }
  @notice = notices.report(@list.shipment, change)
  if change.shipment != @list.shipment { @advance_to(PackingList.draft(change.shipment)) }
}

fn App.advance_to(edit self, take list: PackingList) {
  if @earlier.size == undo_steps { @earlier.remove(0) }
  @earlier.push(@list)
  @switch_to(Frozen.of(list))
}

fn App.switch_to(edit self, take list: Frozen<PackingList>) {
  @review = Frozen.of(Review.of(list.shipment))
  @list = list
  @saving = :due
  @exported = :unjudged
}

pub fn App.undo(edit self) {
  list = @earlier.pop() else {
    @notice = "There's nothing to undo."
    return
  }

  @notice = "Undone. {notices.freight_effect(@list.shipment, list.shipment)}"
  @switch_to(list)
}

fn App.refuse_as_final(edit self) { @notice = "The list is final. Press f to reopen it." }

pub fn App.toggle_final(edit self) {
  if @list.is_final {
    @advance_to(PackingList.draft(copy @list.shipment))
    @notice = "The list is a draft again."
  } else if PackingList.final(@list.shipment) is some(list) {
    @advance_to(list)
    warnings = @review.count(:warning)
    @notice = if warnings == 0 {
      "The list is final."
    } else {
      "The list is final, with {warnings.with_noun("warning", "warnings")}."
    }
  } else {
    @show_tab(:checks)
    @notice = "The list can't be final until everything marked ✗ is put right."
  }
}

pub fn App.show_tab(edit self, tab: Tab) {
  @left_at[@tab] = @selected
  (@tab, @selected) = (tab, @left_at.get(tab) else 0)
}

fn App.open(edit self, take form: Form) {
  if @list.is_final { return @refuse_as_final() }
  (@form, @form_error) = (form, none)
}

pub fn App.add(edit self) {
  match @tab {
    :cartons => @open(forms.add_cartons())
    :invoice => @open(forms.add_invoice_line())
    :pallets => @add_pallet()
    :checks => {}
  }
}

pub fn App.edit_selected(edit self) {
  match @tab {
    :cartons => @open(forms.edit_cartons(@selected, @list.shipment.rows.get(@selected) else return))
    :invoice =>
      @open(forms.edit_invoice_line(@selected, @list.shipment.invoice.get(@selected) else return))
    :pallets =>
      @open(forms.edit_pallet(@list.shipment, @list.shipment.pallets.get(@selected) else return))
    :checks => {}
  }
}

// The numbers of the selected row, with which a form about moving cartons starts.
fn App.selected_cartons(self) -> Text {
  if @tab is :cartons and @list.shipment.rows.get(@selected) is some(row) {
    row.numbers.text()
  } else {
    ""
  }
}

pub fn App.add_pallet(edit self) { @open(forms.add_pallet(@list.shipment, @selected_cartons())) }

pub fn App.build_pallets(edit self) {
  if not @list.is_final and @list.shipment.limits().is_empty() {
    @notice = "No limit is set. To build pallets, press c and enter a height or weight limit."
    return
  }

  @open(forms.build_pallets(@list.shipment))
}

pub fn App.move_cartons(edit self) { @open(forms.move_cartons(@selected_cartons())) }

pub fn App.edit_details(edit self) { @open(forms.edit_details(@list.shipment.details)) }

pub fn App.edit_carrier(edit self) { @open(forms.edit_carrier(@list.shipment.carrier)) }

pub fn App.delete_selected(edit self) {
  var shipment = copy @list.shipment
  match @tab {
    :invoice if @selected < shipment.invoice.size => shipment.invoice.remove(@selected)
    :cartons if @selected < shipment.rows.size => shipment.remove_row(@selected)
    :pallets if @selected < shipment.pallets.size =>
      shipment.remove_pallet(shipment.pallets[@selected].number)
    else => return
  }

  @commit(Change { shipment })
  if not @list.is_final { @notice = "Deleted. Press u to undo. {@notice}" }
}

pub fn App.submit(edit self) {
  form = @form else return
  change = form.change_to(@list.shipment) catch error {
    @form_error = error
    return
  }

  if change.refusal() is some(error) {
    @form_error = error
    return
  }

  if form.purpose is :new_pallet | :build { @show_tab(:pallets) }
  if change.line is some(line) { @selected = line }
  @commit(change)
  @form = none
}

// Says what saving the form would do to the freight, once all of its fields can be read.
pub fn App.preview(self) -> Text {
  form = @form else return ""
  change = form.change_to(@list.shipment) catch _ { return "" }
  notices.preview(@list.shipment, change)
}
