// Every order, saved in the browser.
import json { Json }
import locale
import page
import storage
import time
import widgets/toasts
import ../rules/order { Order }
import ./samples

pub data Entry { order: Order, created: Moment }
pub Entry is Json

live store = storage.records<Entry>("orders")
live has_had_sample = storage.slot("has-had-sample", false)

pub live all = @store.all
pub live is_ready = not @store.is_loading and (@has_had_sample.value or @has_tried_sample)
pub live unreadable = @store.unreadable
pub live newest: Text? = @all.map((id, entry) => (entry.created, id)).max()?.1

// This lets the page open even if the browser won't save `has_had_sample`.
var has_tried_sample = false

// The sample has a fixed id, so two tabs that open at once make only one.
task add_sample {
  run while not @store.is_loading

  if not @has_had_sample.value and @all.is_empty() {
    now = Clock.now()
    today = locale.local_date(now) else time.date(now)
    @store.set("sample", Entry { order: samples.wedding(today), created: now })
    @has_had_sample.set(true)
  }

  @has_tried_sample = true
}

pub fn change(id: Str, make_change: fn(edit Order)) {
  @store.change(id, entry => make_change(edit entry.order))
}

// Returns the new order's id.
pub fn add(take order: Order) -> Text {
  id = page.uuid()
  @store.set(id, Entry { order, created: Clock.now() })
  id
}

pub action remove(id: Text, title: Text) {
  overlap if running

  entry = copy (@all.get(id) else return)
  @store.remove(id)
  if await toasts.show_with_button("Deleted “{title}”.", "Undo") { @store.set(id, entry) }
}
