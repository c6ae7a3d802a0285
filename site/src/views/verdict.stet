// The answer of the kitchen check, at the top of the order.
import icons { Icon }
import ../rules/check { Verdict }
import ../rules/event { Event }
import ../rules/timetable { Tray }
import ./jam_words
import ./ways_out { RoomToSpare, WaysOut }
import ./words

pub view VerdictCard(event: Event, verdict: Verdict) {
  <section class="verdict" class.good={verdict is :fits(_)} class.bad={verdict is :jammed(_)}>
    <span class="mark">
      match verdict {
        :no_dishes => <Icon name={icons.utensils}/>
        :fits(_) => <Icon name={icons.check}/>
        :jammed(_) => <Icon name={icons.flame}/>
      }
    </span>
    <div class="finding" role="status">
      match verdict {
        :no_dishes => {
          <h2>"Add a dish to start the check"</h2>
          <p>"Each dish is turned into trays, and fitted onto the venue’s shelves."</p>
        }
        :fits(trays) => {
          <h2>"It all fits"</h2>
          <p>{summary(event, trays)}</p>
        }
        :jammed(jam) => {
          <h2>"The jam: {event.dishes[jam.dish].recipe.name}"</h2>
          <p>{jam_words.cause(event, jam)}</p>
          <p>{jam_words.left_out(event, jam)}</p>
        }
      }
    </div>
    <div class="advice">
      match verdict {
        :no_dishes => {}
        :fits(_) => <RoomToSpare event={event}/>
        :jammed(jam) => <WaysOut event={event} blamed={jam.dish}/>
      }
    </div>
  </section>
}

fn summary(event: Event, trays: [Tray]) -> Text {
  first_in = trays.map(tray => tray.in_at).min() else panic("every dish has a tray")
  longest = trays.map(tray => tray.serving_time(event) - tray.out_at).max() else 0
  holding = if longest == 0 {
    "nothing has to wait"
  } else {
    "the longest hold is {words.minutes(longest)}"
  }

  "{words.trays(trays.size)} for {words.guests(event.guests)}. Heating starts at {words.clock(first_in)}, and {holding}."
}
