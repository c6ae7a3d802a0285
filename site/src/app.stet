// Every screen is at the same path, and differs only in its query, so that any host can serve it.
import icons { Icon }
import router
import site
import widgets/toasts
import widgets/tooltips
import ./rules/order { Order }
import ./state/desk
import ./state/orders
import ./state/pantry
import ./state/samples
import ./views/order_list { OrderList, start_order }
import ./views/recipe_book { RecipeBook }
import ./views/rental_catalog { RentalCatalog }
import ./views/workspace { Workspace }

// There's one way to confirm an order, and the desk claims that no edit or Undo takes it.
claim never uses Order.confirm except [desk.confirm]

// An order that's built from another's parts would forget which venue its kitchen was entered for.
claim never uses Order.new except [samples.wedding, samples.blank_order]

const config = site.Config { base: "./" }

table Screen | label: Str {
  orders     | "Orders"
  recipes    | "Recipe book"
  rentals    | "Rentals"
}

live screen: Screen? = Screen.from_name(router.query("show") else "")

view Page() {
  <div class="shell">
    <header class="screen-only">
      <a class="brand" href="./"><Icon name={icons.chef_hat}/>"Kitchen Check"</a>
      <nav>
        for place in Screen.all { <ScreenLink place={place}/> }
      </nav>
      <button disabled={not orders.is_ready} on.click={start_order()}>
        <Icon name={icons.plus}/>"New order"
      </button>
    </header>
    if pantry.is_unreadable {
      <p class="alert warning screen-only" role="alert">
        "Your recipe book and rental list couldn’t be read, so the examples are standing in. Check their times and hold limits before you use them. Meanwhile, each order goes by its own limits."
      </p>
    }
    if not orders.is_ready {
      <main class="flow" aria-busy="true"></main>
    } else if @screen is some(shown) {
      match shown {
        :orders => <OrderList/>
        :recipes => <RecipeBook/>
        :rentals => <RentalCatalog/>
      }
    } else if desk.order is some(order) {
      <Workspace
        key={desk.id}
        details={order.details}
        event={order.event}
        standing={order.standing}
      />
    } else if not desk.id.is_empty() {
      <MissingOrder/>
    }
    <toasts.ToastList/>
    <tooltips.Tooltips/>
  </div>
}

view ScreenLink(place: Screen) {
  <a href="?show={place.name}" aria-current={if @screen == place { "page" }}>
    match place {
      :orders => <Icon name={icons.clipboard_list}/>
      :recipes => <Icon name={icons.book_open}/>
      :rentals => <Icon name={icons.truck}/>
    }
    {place.label}
  </a>
}

view MissingOrder() {
  <main class="flow narrow">
    <h1>"That order isn’t here"</h1>
    if orders.unreadable.has(desk.id) {
      <p>"It’s saved in this browser, but it couldn’t be read."</p>
    } else {
      <p>"It may have been deleted, or saved in another browser."</p>
    }
    <p><a href="?show=orders">"See all orders"</a></p>
  </main>
}

// The bare address leads to the newest order.
task go_home {
  run while orders.is_ready and desk.id.is_empty() and @screen is none

  if orders.newest is some(id) {
    router.replace("?order={id}")
  } else {
    router.replace("?show=orders")
  }
}
