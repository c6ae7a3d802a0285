// The venue's ovens and cabinets, what's rented, and the time that the crew allows for things.
import icons { Icon }
import widgets/menus
import ../rules/event { Allowance, Allowances, Appliance, Event, distinctly_named }
import ../state/desk
import ../state/pantry
import ./appliance_dialog { ApplianceDialog }
import ./icon_buttons { EditButton, RemoveButton }
import ./number_field { NumberField }
import ./words

pub view KitchenForm(event: Event) {
  var adding: Appliance? = none

  fn start_adding(usual: Appliance) { @adding = distinctly_named(usual, event.appliances) }

  <section class="panel" tabindex="-1">
    <h2>"The kitchen"</h2>
    if event.appliances.is_empty() {
      <p class="muted">"Add the ovens and cabinets that the venue really has."</p>
    }
    for position, appliance in event.appliances key (position, appliance.id) {
      <ApplianceRow event={event} appliance={appliance} position={position}/>
    }
    <div class="row">
      <button aria-label="Add an oven" on.click={start_adding(pantry.usual_oven)}>
        <Icon name={icons.plus}/>"Oven"
      </button>
      <button aria-label="Add a cabinet" on.click={start_adding(pantry.usual_cabinet)}>
        <Icon name={icons.plus}/>"Cabinet"
      </button>
      <menus.Menu disabled={pantry.rentals.is_empty()}>
        view label() { <Icon name={icons.truck}/>"Rent" }
        for rental in pantry.rentals key rental.name {
          <menus.MenuItem
            aria-label="Rent {rental.name}"
            on.click={desk.revise(it => it.add_appliance(rental))}
          >
            "{rental.name} · {words.capacity(rental)} · {words.money(rental.rent else 0)}"
          </menus.MenuItem>
        }
      </menus.Menu>
    </div>
    <AllowanceFields allowances={event.allowances}/>
    if @adding is some(appliance) {
      <ApplianceDialog
        title="New {words.kind(appliance)}"
        appliance={appliance}
        taken={event.appliances.map(other => other.name)}
        on.save={desk.revise(it => it.add_appliance(value))}
        on.close={@adding = none}
      />
    }
  </section>
}

view ApplianceRow(event: Event, appliance: Appliance, position: Size) {
  var is_editing = false

  <div class="appliance">
    <span class="picture">
      <Icon name={if appliance.is_oven() { icons.flame } else { icons.thermometer }}/>
    </span>
    <div class="what">
      <strong>"{appliance.name} "</strong>
      if appliance.rent is some(price) {
        <span class="badge primary">"Rented, {words.money(price)}"</span>
      }
      <small class="muted">{words.capacity(appliance)}</small>
    </div>
    <EditButton name={appliance.name} on.click={@is_editing = true}/>
    <RemoveButton
      name={appliance.name}
      on.click={desk.revise(it => _ = it.appliances.remove(position))}
    />
  </div>
  if @is_editing {
    <ApplianceDialog
      title="Edit {words.kind(appliance)}"
      appliance={appliance}
      taken={event.appliances.map(other => other.name).filter(name => name != appliance.name)}
      on.save={desk.revise(it => it.appliances[position] = copy value)}
      on.close={@is_editing = false}
    />
  }
}

view AllowanceFields(allowances: Allowances) {
  <div class="allowances">
    <h3>"Minutes to allow"</h3>
    <Minutes
      label="To unload and preheat"
      minutes={allowances.setup}
      on.change={desk.revise(it => it.allowances.setup = value)}
    />
    <Minutes
      label="For an oven to change temperature"
      minutes={allowances.changeover}
      on.change={desk.revise(it => it.allowances.changeover = value)}
    />
    <Minutes
      label="On the counter, without a cabinet"
      minutes={allowances.counter}
      on.change={desk.revise(it => it.allowances.counter = value)}
    />
  </div>
}

view Minutes(label: Str, minutes: Allowance, on.change: Allowance) {
  <label>{label} <NumberField label={label} number={minutes} on.change={on.change(value)}/></label>
}
