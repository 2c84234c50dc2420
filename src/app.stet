// The state of the interface, and what the clerk can do to it. Nothing here draws or uses a port.
import ./forms { FieldError, Form }
import ./shipment { Shipment }

pub data App {
  shipment: Shipment = Shipment {},
  selected: Size = 0,
  form: Form? = none,
  // Why the form wasn't accepted the last time that she tried to save it.
  form_error: FieldError? = none,
}

pub fn App.open(edit self, take form: Form) { (@form, @form_error) = (form, none) }

pub fn App.add(edit self) { @open(forms.add_invoice_line()) }

pub fn App.edit_selected(edit self) {
  line = @shipment.invoice.get(@selected) else return
  @open(forms.edit_invoice_line(@selected, line))
}

pub fn App.delete_selected(edit self) {
  if @selected < @shipment.invoice.size { @shipment.invoice.remove(@selected) }
}

pub fn App.submit(edit self) {
  form = @form else return
  @shipment = form.applied_to(copy @shipment) catch error {
    @form_error = error
    return
  }

  if form.purpose is :invoice_line(none) { @selected = @shipment.invoice.size - 1 }
  @form = none
}
