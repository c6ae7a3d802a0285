// One order: its form on one side, and the kitchen check on the other.
import icons { Icon }
import locale
import widgets/tabs
import ../rules/check { Verdict, as_checked, check }
import ../rules/event { Event }
import ../rules/order { Details, Standing }
import ../rules/timetable { Tray }
import ../state/desk
import ../state/pantry
import ./confirmation { Confirmation }
import ./event_form { EventForm }
import ./kitchen_form { KitchenForm }
import ./kitchen_view { KitchenView }
import ./menu_form { MenuForm }
import ./verdict { Notice, VerdictCard }
import ./words

// A narrow screen shows one side at a time.
type Side = form | result

// The order comes in parts, so that a change to its name doesn't run the check again. The forms and
// the packing list show `event`, and whatever judges the order goes by `checked`.
pub view Workspace(details: Details, event: Event, standing: Standing) {
  var side: Side = if event.dishes.is_empty() { :form } else { :result }

  live checked = as_checked(event, pantry.limits)

  // A confirmed order shows the timetable that was accepted.
  live verdict: Verdict = if standing is :confirmed(trays) { :fits(trays) } else { check(@checked) }

  <title>"{words.title(details)} · Kitchen Check"</title>
  <main id="workspace" class="workspace" class.on-form={@side == :form}>
    <tabs.Tabs
      id="sides"
      class="sides screen-only"
      aria-label="Parts of the order"
      items={Side.all}
      selected={@side}
      on.select={
        @side = value
        Window.scroll_to("workspace")
      }
    >
      view label(choice) {
        match choice {
          :form => "Order form"
          :result => {
            "Kitchen check " <Signal verdict={@verdict} is_confirmed={standing is :confirmed(_)}/>
          }
        }
      }
    </tabs.Tabs>
    <tabs.Panel id="sides" class="both">
      <div class="form screen-only">
        <EventForm details={details} event={event}/>
        <MenuForm event={event} blamed={if @verdict is :jammed(jam) { jam.dish } else { none }}/>
        <KitchenForm event={event}/>
      </div>
      <div class="result">
        <Heading details={details} guests={event.guests}/>
        <Findings checked={@checked} standing={standing} verdict={@verdict}>
          view confirmation(trays) { <Confirmation event={event} trays={trays}/> }
        </Findings>
      </div>
    </tabs.Panel>
  </main>
}

// On a phone, this keeps the verdict in sight while the form is filled in.
view Signal(verdict: Verdict, is_confirmed: Bool) {
  match verdict {
    :no_dishes => {}
    :fits(_) => <span class="badge success">
      if is_confirmed { "Confirmed" } else { "Fits" }
    </span>
    :jammed(_) => <span class="badge danger">"Jam"</span>
  }
}

view Heading(details: Details, guests: Int) {
  <header>
    <hgroup>
      <h1>{words.title(details)}</h1>
      <p>{subtitle(details, guests)}</p>
    </hgroup>
    <UndoButtons/>
  </header>
}

view Findings(checked: Event, standing: Standing, verdict: Verdict, confirmation: view([Tray])) {
  <Notice event={checked} standing={standing}/>
  <VerdictCard event={checked} verdict={verdict} is_confirmed={standing is :confirmed(_)}/>
  if standing is :confirmed(trays) { confirmation(trays) }
  match verdict {
    :no_dishes => {}
    :fits(trays) => <KitchenView event={checked} trays={trays}/>
    :jammed(jam) => <KitchenView event={checked} trays={jam.placed} left_out={jam.left_out}/>
  }
}

view UndoButtons() {
  <div class="row screen-only">
    <button
      class="ghost"
      aria-label="Undo change"
      disabled={not desk.can_undo}
      on.click={desk.step_back()}
    >
      <Icon name={icons.undo_2}/>"Undo"
    </button>
    <button
      class="ghost"
      aria-label="Redo change"
      disabled={not desk.can_redo}
      on.click={desk.step_forward()}
    >
      <Icon name={icons.redo_2}/>"Redo"
    </button>
  </div>
}

fn subtitle(details: Details, guests: Int) -> Text {
  var parts = List<Text>()
  if not details.venue.is_blank() { parts.push(details.venue) }
  if details.date is some(day) { parts.push(locale.date(day, :full)) }
  parts.push(words.guests(guests))
  parts.join(" · ")
}
