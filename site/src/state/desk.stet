// The order that's open, which is the one that the address names.
import router
import ../rules/event { Event }
import ../rules/order { Details, Order }
import ./orders

pub live id = router.query("order") else ""
pub live order: Order? = orders.all.get(@id)?.order

pub fn describe(make_change: fn(edit Details)) {
  orders.change(@id, it => make_change(edit it.details))
}

// Every change that matters in the kitchen comes through here.
pub fn revise(make_change: fn(edit Event)) {
  var event = copy (@order else return).event
  make_change(edit event)
  orders.change(@id, it => it.revise(copy event))
}

// The check is run again here, so nothing is confirmed on the strength of what was last drawn.
pub fn confirm() { orders.change(@id, it => _ = it.confirm()) }
