// The order that's open, which is the one that the address names.
import router
import extra/undo
import ../rules/book_limits { BookLimits }
import ../rules/event { Event, Guests }
import ../rules/order { Details, Order, Standing }
import ./orders
import ./pantry

// The views are given this, and never the order as it's saved. Everything in its event has an id.
pub data OpenOrder { details: Details, event: Event, standing: Standing }

pub live id = router.query("order") else ""
pub live order: OpenOrder? = orders.all.get(@id).map(entry => opened(entry.order, pantry.limits))

// An order may have been saved without ids. Counting from 0 gives it the same ones in every tab.
fn opened(saved: Order, book: BookLimits) -> OpenOrder {
  event = (copy saved.event).with_ids(0)
  OpenOrder { details: saved.details, event, standing: saved.standing(book) }
}

// Undo goes back through events and not orders, so it can never bring back a confirmation.
var history = undo.History<Event>.new()

// The history leads up to this order and event. It's no use for another order, or once another tab
// has changed this one.
var last_saved: (Text, Event)? = none

live has_history =
  @last_saved is some((saved_id, saved)) and saved_id == @id and @order?.event == saved

var is_sliding = false

pub live can_undo = @has_history and @history.can_undo()
pub live can_redo = @has_history and @history.can_redo()

pub fn describe(make_change: fn(edit Details)) {
  claim never uses Order.confirm

  orders.change(@id, it => {
    var details = copy it.details
    make_change(edit details)
    it.describe(details)
  })
}

pub fn revise(make_change: fn(edit Event)) {
  claim never uses Order.confirm

  var event = copy (@order else return).event
  if not @has_history { @history.clear() }

  // What's added gets a random id, since Undo or another tab could take a counter back.
  first_id = Random.below(1 << 50)
  @history.change(edit event, it => {
    make_change(edit it)
    it = it.with_ids(first_id)
  })

  save(event)
}

// A whole drag of the slider is one step to undo.
pub fn slide_guests(guests: Guests) {
  claim never uses Order.confirm

  if @is_sliding and @has_history {
    save(Event { ..(@order else return).event, guests })
  } else {
    revise(it => it.guests = guests)
  }

  @is_sliding = true
}

pub fn end_slide() { @is_sliding = false }

pub fn step_back() {
  claim never uses Order.confirm

  var event = copy (@order else return).event
  if @has_history and @history.undo(edit event) { save(event) }
}

pub fn step_forward() {
  claim never uses Order.confirm

  var event = copy (@order else return).event
  if @has_history and @history.redo(edit event) { save(event) }
}

// Every edit of the event comes through here, and one that changes nothing reopens nothing.
fn save(event: Event) {
  if @order?.event != event { orders.change(@id, it => it.revise(copy event)) }
  (@last_saved, @is_sliding) = ((@id, event), false)
}

// The check is run again here, so nothing is confirmed on the strength of what was last drawn.
pub fn confirm() { orders.change(@id, it => _ = it.confirm(pantry.limits)) }
