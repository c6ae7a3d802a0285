// Every screen is at the same path, and differs only in its query, so that any host can serve it.
import icons { Icon }
import router
import site
import widgets/tooltips
import ./state/desk
import ./state/orders
import ./views/workspace { Workspace }

const config = site.Config { base: "./" }

view Page() at "/" {
  <div class="shell">
    <header>
      <a class="brand" href="./"><Icon name={icons.chef_hat}/>"Kitchen Check"</a>
    </header>
    if not orders.is_ready {
      <main class="flow" aria-busy="true"></main>
    } else if desk.order is some(order) {
      <Workspace key={desk.id} order={order}/>
    }
    <tooltips.Tooltips/>
  </div>
}

// The bare address leads to the newest order.
task go_home {
  run while orders.is_ready and desk.id.is_empty()

  if orders.newest is some(id) { router.replace("?order={id}") }
}
