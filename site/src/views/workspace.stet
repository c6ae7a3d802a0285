// One order: its form on one side, and the kitchen check on the other.
import icons { Icon }
import locale
import ../rules/check { Verdict, check }
import ../rules/order { Order }
import ../state/desk
import ./confirmation { Confirmation }
import ./event_form { EventForm }
import ./kitchen_form { KitchenForm }
import ./kitchen_view { KitchenView }
import ./menu_form { MenuForm }
import ./verdict { Reopened, VerdictCard }
import ./words

pub view Workspace(order: Order) {
  // These keep a change to the order's name from running the check again.
  live event = order.event
  live status = order.status

  // A confirmed order shows the timetable that was accepted.
  live verdict: Verdict = if @status is :confirmed(trays) { :fits(trays) } else { check(@event) }

  <title>"{words.title(order.details)} · Kitchen Check"</title>
  <main class="workspace">
    <div class="result">
      <header>
        <hgroup>
          <h1>{words.title(order.details)}</h1>
          <p>{subtitle(order)}</p>
        </hgroup>
        <UndoButtons/>
      </header>
      if @status is :reopened(guests) {
        <Reopened guests_then={guests} guests_now={@event.guests}/>
      }
      <VerdictCard event={@event} verdict={@verdict} is_confirmed={order.is_confirmed()}/>
      if @status is :confirmed(trays) { <Confirmation event={@event} trays={trays}/> }
      match @verdict {
        :no_dishes => {}
        :fits(trays) => <KitchenView event={@event} trays={trays}/>
        :jammed(jam) => <KitchenView event={@event} trays={jam.placed} left_out={jam.left_out}/>
      }
    </div>
    <div class="form screen-only">
      <EventForm order={order}/>
      <MenuForm event={@event} blamed={if @verdict is :jammed(jam) { jam.dish } else { none }}/>
      <KitchenForm event={@event}/>
    </div>
  </main>
}

view UndoButtons() {
  <div class="row screen-only">
    <button
      class="ghost"
      aria-label="Undo change"
      disabled={not desk.can_undo}
      on.click={desk.step_back()}
    >
      <Icon name={icons.undo_2}/>"Undo"
    </button>
    <button
      class="ghost"
      aria-label="Redo change"
      disabled={not desk.can_redo}
      on.click={desk.step_forward()}
    >
      <Icon name={icons.redo_2}/>"Redo"
    </button>
  </div>
}

fn subtitle(order: Order) -> Text {
  var parts = List<Text>()
  if not order.details.venue.is_blank() { parts.push(order.details.venue) }
  if order.details.date is some(day) { parts.push(locale.date(day, :full)) }
  parts.push(words.guests(order.event.guests))
  parts.join(" · ")
}
