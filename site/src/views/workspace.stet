// One order: its form on one side, and the kitchen check on the other.
import icons { Icon }
import locale
import widgets/tabs
import ../rules/check { Verdict, check }
import ../rules/event { Event }
import ../rules/order { Order, Standing }
import ../state/desk
import ../state/pantry
import ./confirmation { Confirmation }
import ./event_form { EventForm }
import ./kitchen_form { KitchenForm }
import ./kitchen_view { KitchenView }
import ./menu_form { MenuForm }
import ./verdict { Notice, VerdictCard }
import ./words

// A narrow screen shows one side at a time.
type Side = form | result

pub view Workspace(order: Order) {
  var side: Side = if order.event.dishes.is_empty() { :form } else { :result }

  // These keep a change to the order's name from running the check again.
  live event = order.event.with_ids()
  live limited = pantry.limits.applied_to(@event)
  live standing = order.standing(pantry.limits)

  // A confirmed order shows the timetable that was accepted.
  live verdict: Verdict = if @standing is :confirmed(trays) {
    :fits(trays)
  } else {
    check(@limited)
  }

  <title>"{words.title(order.details)} · Kitchen Check"</title>
  <main id="workspace" class="workspace" class.on-form={@side == :form}>
    <tabs.Tabs
      id="sides"
      class="sides screen-only"
      aria-label="Parts of the order"
      items={Side.all}
      selected={@side}
      on.select={
        @side = value
        Window.scroll_to("workspace")
      }
    >
      view label(choice) {
        match choice {
          :form => "Order form"
          :result => {
            "Kitchen check " <Signal verdict={@verdict} is_confirmed={@standing is :confirmed(_)}/>
          }
        }
      }
    </tabs.Tabs>
    <tabs.Panel id="sides" class="both">
      <div class="form screen-only">
        <EventForm order={order}/>
        <MenuForm event={@event} blamed={if @verdict is :jammed(jam) { jam.dish } else { none }}/>
        <KitchenForm event={@event}/>
      </div>
      <Findings order={order} event={@limited} standing={@standing} verdict={@verdict}/>
    </tabs.Panel>
  </main>
}

// On a phone, this keeps the verdict in sight while the form is filled in.
view Signal(verdict: Verdict, is_confirmed: Bool) {
  match verdict {
    :no_dishes => {}
    :fits(_) => <span class="badge success">
      if is_confirmed { "Confirmed" } else { "Fits" }
    </span>
    :jammed(_) => <span class="badge danger">"Jam"</span>
  }
}

// `event` is the order's as the check takes it, with the hold limits that count.
view Findings(order: Order, event: Event, standing: Standing, verdict: Verdict) {
  <div class="result">
    <header>
      <hgroup>
        <h1>{words.title(order.details)}</h1>
        <p>{subtitle(order)}</p>
      </hgroup>
      <UndoButtons/>
    </header>
    <Notice event={event} standing={standing}/>
    <VerdictCard event={event} verdict={verdict} is_confirmed={standing is :confirmed(_)}/>
    if standing is :confirmed(trays) { <Confirmation event={order.event} trays={trays}/> }
    match verdict {
      :no_dishes => {}
      :fits(trays) => <KitchenView event={event} trays={trays}/>
      :jammed(jam) => <KitchenView event={event} trays={jam.placed} left_out={jam.left_out}/>
    }
  </div>
}

view UndoButtons() {
  <div class="row screen-only">
    <button
      class="ghost"
      aria-label="Undo change"
      disabled={not desk.can_undo}
      on.click={desk.step_back()}
    >
      <Icon name={icons.undo_2}/>"Undo"
    </button>
    <button
      class="ghost"
      aria-label="Redo change"
      disabled={not desk.can_redo}
      on.click={desk.step_forward()}
    >
      <Icon name={icons.redo_2}/>"Redo"
    </button>
  </div>
}

fn subtitle(order: Order) -> Text {
  var parts = List<Text>()
  if not order.details.venue.is_blank() { parts.push(order.details.venue) }
  if order.details.date is some(day) { parts.push(locale.date(day, :full)) }
  parts.push(words.guests(order.event.guests))
  parts.join(" · ")
}
