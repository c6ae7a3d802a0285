// Every order, and where each one stands.
import fields
import icons { Icon }
import locale
import router
import time
import extra/data_table
import ../rules/book_limits { BookLimits }
import ../rules/order { Order }
import ../state/orders
import ../state/pantry
import ../state/samples
import ./icon_buttons { DeleteButton }
import ./words

data OrderRow {
  id: Text,
  title: Text,
  venue: Text,
  date: time.Date?,
  guests: Int,
  trays: Int,
  badge: Badge,
}

pub OrderRow is fields.Fields

// The table searches and sorts its Status column by these cases.
type Badge = draft | reopened | confirmed

fn badge_for(order: Order, book: BookLimits) -> Badge {
  match order.standing(book) {
    :draft(_) => :draft
    :reopened(_, _) | :overheld(_) => :reopened
    :confirmed(_) => :confirmed
  }
}

fn row_for(id: Str, order: Order, book: BookLimits) -> OrderRow {
  OrderRow {
    id,
    title: words.title(order.details),
    venue: order.details.venue,
    date: order.details.date,
    guests: order.event.guests,
    trays: order.event.total_trays(),
    badge: badge_for(order, book),
  }
}

const columns = [
  data_table.column("title", "Order"),
  data_table.column("venue", "Venue"),
  data_table.column("date", "Date"),
  data_table.column("guests", "Guests"),
  data_table.column("trays", "Trays"),
  data_table.column("badge", "Status", cell_class: "card-top"),
  data_table.actions_column("Actions", width: 96),
]

pub fn start_order() { router.push("?order={orders.add(samples.blank_order())}") }

fn duplicate(id: Str) {
  order = (orders.all.get(id) else return).order
  id_of_copy = orders.add(order.copied_as("Copy of {words.title(order.details)}"))
  router.push("?order={id_of_copy}")
}

pub view OrderList() {
  live rows = orders.all.map((id, entry) => row_for(id, entry.order, pantry.limits))
  live table = data_table.table(@rows, row => row.id, columns, default_sort: "date")

  <title>"Orders · Kitchen Check"</title>
  <main class="flow">
    <header>
      <hgroup><h1>"Orders"</h1><p>"They’re saved in this browser only."</p></hgroup>
      <div class="search"><data_table.Search table={@table}/></div>
    </header>
    if orders.unreadable.size > 0 {
      <p class="alert warning">
        "{orders.unreadable.size.with_noun("saved order", "saved orders")} couldn’t be read, and won’t be shown."
      </p>
    }
    <data_table.Table
      table={@table}
      label="Orders"
      empty="No orders yet. Press New order to start one."
    >
      view cell(row, field) {
        match field {
          "title" => <a class="row-link" href="?order={row.id}">{row.title}</a>
          "badge" => match row.badge {
            :draft => <span class="badge">"Not confirmed"</span>
            :reopened => <span class="badge warning">"Reopened"</span>
            :confirmed => <span class="badge success">"Confirmed"</span>
          }
          "date" => if row.date is some(day) { "{locale.date(day)}" }
          "actions" => <RowButtons id={row.id} title={row.title}/>
          else => "{@table.cell_text(row, field)}"
        }
      }
    </data_table.Table>
    <data_table.Footer table={@table}/>
  </main>
}

view RowButtons(id: Str, title: Str) {
  <span class="row-buttons">
    <button
      class="ghost icon small"
      aria-label="Copy {title}"
      data-tip="Start a new order from this one"
      on.click={duplicate(id)}
    >
      <Icon name={icons.copy_plus}/>
    </button>
    <DeleteButton name={title} on.click={orders.remove(id, title)}/>
  </span>
}
