// The answer of the kitchen check, at the top of the order.
import icons { Icon }
import locale
import ../rules/check { Verdict }
import ../rules/event { Event }
import ../rules/order { Standing }
import ../rules/timetable { Tray }
import ./confirm_button { ConfirmButton }
import ./jam_words
import ./ways_out { RoomToSpare, WaysOut }
import ./words

const moved = "The venue has changed, so check its ovens and cabinets."

pub view VerdictCard(event: Event, verdict: Verdict, is_confirmed: Bool) {
  <section class="verdict" class.good={verdict is :fits(_)} class.bad={verdict is :jammed(_)}>
    <span class="mark">
      match verdict {
        :no_dishes => <Icon name={icons.utensils}/>
        :fits(_) => <Icon name={if is_confirmed { icons.clipboard_check } else { icons.check }}/>
        :jammed(_) => <Icon name={icons.flame}/>
      }
    </span>
    <div class="finding" role="status">
      match verdict {
        :no_dishes => {
          <h2>"Add a dish to start the check"</h2>
          <p>"Each dish is turned into trays, and fitted onto the venue’s shelves."</p>
        }
        :fits(trays) => {
          <h2>
            if is_confirmed { "Confirmed" } else { "It all fits" }
          </h2>
          <p>{summary(event, trays)}</p>
        }
        :jammed(jam) => {
          <h2>"The jam: {event.dish_name(jam.dish)}"</h2>
          <p>{jam_words.cause(event, jam)}</p>
          <p>{jam_words.left_out(event, jam)}</p>
        }
      }
    </div>
    if is_confirmed {
      <button class="next screen-only" on.click={Window.print()}>
        <Icon name={icons.printer}/>"Print"
      </button>
    } else if verdict is :fits(_) {
      <ConfirmButton class="next primary screen-only"/>
    }
    <div class="advice">
      match verdict {
        :no_dishes => {}
        :fits(_) => if not is_confirmed { <RoomToSpare event={event}/> }
        :jammed(jam) => <WaysOut event={event} blamed={jam.dish}/>
      }
    </div>
  </section>
}

pub view Notice(event: Event, standing: Standing) {
  match standing {
    :confirmed(_) => {}
    :draft(has_moved) => if has_moved { <p class="alert warning moved" role="status">{moved}</p> }
    :reopened(guests, has_moved) => <Reopened reason={changes(guests, event.guests, has_moved)}/>
    :overheld(dishes) => <Reopened reason={broken_limits(event, dishes)}/>
  }
}

view Reopened(reason: Str) {
  <p class="alert warning reopened" role="status">
    <span>
      <strong>"The kitchen check is open again. "</strong>"{reason} Don’t use the old timetable."
    </span>
  </p>
}

fn changes(guests_then: Int, guests_now: Int, has_moved: Bool) -> Text {
  var sentences = List<Text>()
  if has_moved { sentences.push(moved) }
  if guests_then != guests_now {
    sentences.push("It was confirmed for {words.guests(guests_then)}, and is now for {guests_now}.")
  }

  if sentences.is_empty() { return "The order has been changed since it was confirmed." }
  sentences.join(" ")
}

fn broken_limits(event: Event, dishes: [Size]) -> Text {
  limits = dishes.map(dish => {
    "{words.minutes(event.dishes[dish].recipe.hold_limit)} for {event.dish_name(dish)}"
  })

  "It was confirmed with a longer hold than the recipe book allows, which is {locale.list(limits)}."
}

fn summary(event: Event, trays: [Tray]) -> Text {
  first_in = trays.map(tray => tray.in_at).min() else panic("every dish has a tray")
  longest = trays.map(tray => tray.hold(event)).max() else 0
  holding = if longest == 0 {
    "nothing has to wait"
  } else {
    "the longest hold is {words.minutes(longest)}"
  }

  "{words.trays(trays.size)} for {words.guests(event.guests)}. Heating starts at {words.clock(first_in)}, and {holding}."
}
