// The state of the interface, and what the clerk can do to it. Nothing here draws or uses a port.
import ./forms { FieldError, Form }
import ./shipment { Shipment }

pub table Tab | key: Char | title: Str {
  cartons     | '1'       | "Cartons"
  invoice     | '2'       | "Invoice"
}

pub data App {
  shipment: Shipment = Shipment {},
  tab: Tab = :invoice,
  // The selected line of the tab that's showing.
  selected: Size = 0,
  form: Form? = none,
  // Why the form wasn't accepted the last time that she tried to save it.
  form_error: FieldError? = none,
}

pub fn App.show_tab(edit self, tab: Tab) {
  if tab != @tab { (@tab, @selected) = (tab, 0) }
}

pub fn App.open(edit self, take form: Form) { (@form, @form_error) = (form, none) }

pub fn App.add(edit self) {
  match @tab {
    :cartons => @open(forms.add_cartons())
    :invoice => @open(forms.add_invoice_line())
  }
}

pub fn App.edit_selected(edit self) {
  match @tab {
    :cartons => @open(forms.edit_cartons(@selected, @shipment.rows.get(@selected) else return))
    :invoice =>
      @open(forms.edit_invoice_line(@selected, @shipment.invoice.get(@selected) else return))
  }
}

pub fn App.delete_selected(edit self) {
  match @tab {
    :cartons => if @selected < @shipment.rows.size { @shipment.rows.remove(@selected) }
    :invoice => if @selected < @shipment.invoice.size { @shipment.invoice.remove(@selected) }
  }
}

pub fn App.submit(edit self) {
  form = @form else return
  change = form.change_to(@shipment) catch error {
    @form_error = error
    return
  }

  if change.line is some(line) { @selected = line }
  @shipment = change.shipment
  @form = none
}
