// The fields that the page's forms are built from.
import form_state
import router

// An input and its label. If what's typed is refused, Stet puts the reason after the label, inside
// the div.
pub view Field(label: Str, ...input) {<div><label>{label} <input .../></label></div>}

// A field for the address of an account that's already there. It isn't `type="email"`, since a
// browser then rewrites or refuses some addresses that an account can have.
pub view AddressField(...input) {
  <Field
    label="Email"
    name="email"
    inputmode="email"
    autocapitalize="none"
    autocorrect="off"
    spellcheck="false"
    required
    ...
  />
}

// A field for a measurement or a gauge. Icelanders write 96,5, and their phones' keypads have no
// point, so a comma is taken for one. It isn't kept on the device, where the next person could read
// it. A view can't take a draft of any type, so its caller enters what `on.retype` gives it.
pub view DecimalField(label: Str, is_required: Bool = true, on.retype: Text, ...input) {
  <Field
    label={label}
    on.input={if value.has(',') { on.retype(value.replace(",", ".")) }}
    inputmode="decimal"
    autocomplete="off"
    data-never-store=""
    required={is_required}
    ...
  />
}

// What isn't kept on the device can't be brought back after a reload, so its screen draws this.
pub view AskBeforeLeaving(form_ids: List<Text>) {
  live has_typing = form_ids.any(id => form_state.is_dirty(id))

  task guard {
    run while @has_typing

    await router.ask_before_leaving("Leave without saving what you've entered?")
  }
}
