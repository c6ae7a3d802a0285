// The answer of the kitchen check, at the top of the order.
import icons { Icon }
import ../rules/book_limits { broken_limit }
import ../rules/check { Verdict }
import ../rules/event { Event }
import ../rules/timetable { Tray }
import ../state/desk
import ../state/pantry
import ./jam_words
import ./ways_out { RoomToSpare, WaysOut }
import ./words

pub view VerdictCard(event: Event, verdict: Verdict, is_confirmed: Bool) {
  <section class="verdict" class.good={verdict is :fits(_)} class.bad={verdict is :jammed(_)}>
    <span class="mark">
      match verdict {
        :no_dishes => <Icon name={icons.utensils}/>
        :fits(_) => <Icon name={if is_confirmed { icons.clipboard_check } else { icons.check }}/>
        :jammed(_) => <Icon name={icons.flame}/>
      }
    </span>
    <div class="finding" role="status">
      match verdict {
        :no_dishes => {
          <h2>"Add a dish to start the check"</h2>
          <p>"Each dish is turned into trays, and fitted onto the venue’s shelves."</p>
        }
        :fits(trays) => {
          <h2>
            if is_confirmed { "Confirmed" } else { "It all fits" }
          </h2>
          <p>{summary(event, trays)}</p>
        }
        :jammed(jam) => {
          <h2>"The jam: {event.dish_name(jam.dish)}"</h2>
          <p>{jam_words.cause(event, jam)}</p>
          <p>{jam_words.left_out(event, jam)}</p>
        }
      }
    </div>
    if is_confirmed {
      <button class="next screen-only" on.click={Window.print()}>
        <Icon name={icons.printer}/>"Print"
      </button>
    } else if verdict is :fits(_) {
      <button class="next primary screen-only" on.click={desk.confirm()}>"Confirm order"</button>
    }
    <div class="advice">
      match verdict {
        :no_dishes => {}
        :fits(_) => if not is_confirmed { <RoomToSpare event={event}/> }
        :jammed(jam) => <WaysOut event={event} blamed={jam.dish}/>
      }
    </div>
  </section>
}

pub view Reopened(guests_then: Int, guests_now: Int) {
  change = if guests_then == guests_now {
    "The order has been changed since it was confirmed."
  } else {
    "It was confirmed for {words.guests(guests_then)}, and is now for {guests_now}."
  }

  <p class="alert warning reopened" role="status">
    <span>
      <strong>"The kitchen check is open again. "</strong>"{change} Don’t use the old timetable."
    </span>
  </p>
}

pub view BookLimitWarnings(event: Event, trays: [Tray]) {
  for position, dish in event.dishes key position {
    limit = broken_limit(event, trays, position, pantry.recipes) else continue
    <p class="alert warning overheld" role="status">
      <span>
        <strong>{event.dish_name(position)}</strong>
        " is held for longer than the recipe book’s limit of {words.minutes(limit)}, because this order allows {dish.recipe.hold_limit}."
        " Edit the dish on this order to change that."
      </span>
    </p>
  }
}

fn summary(event: Event, trays: [Tray]) -> Text {
  first_in = trays.map(tray => tray.in_at).min() else panic("every dish has a tray")
  longest = trays.map(tray => tray.serving_time(event) - tray.out_at).max() else 0
  holding = if longest == 0 {
    "nothing has to wait"
  } else {
    "the longest hold is {words.minutes(longest)}"
  }

  "{words.trays(trays.size)} for {words.guests(event.guests)}. Heating starts at {words.clock(first_in)}, and {holding}."
}
