// A press of Confirm may also end an entry. If that's refused, the order isn't as it was meant to
// be, so nothing is confirmed.
import browser
import ../state/desk
import ./number_field

pub view ConfirmButton(...button) {
  fn press() {
    // The browser judges dates and times, and a number is judged as its field is left.
    is_half_typed = not Window.find("input:focus-within:invalid", "").is_empty()
    refusals = number_field.refusals
    document.element("button#confirm").focus()
    await next_draw()
    if not is_half_typed and number_field.refusals == refusals { desk.confirm() }
  }

  // The field keeps the focus until the click, which can then tell what became of its entry.
  <button id="confirm" ... on.mousedown={event.prevent_default()} on.click={await press()}>
    "Confirm order"
  </button>
}
