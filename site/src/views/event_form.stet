// Who the order is for, how many are coming and when the crew gets there.
import ../rules/event { Event, Guests, max_guests }
import ../rules/order { Details }
import ../state/desk
import ./number_field { NumberField }
import ./words

const slider_step = 300

pub view EventForm(details: Details, event: Event) {
  <section class="panel">
    <h2>"The event"</h2>
    <div class="pair">
      <label>
        "Name"
        <input
          value={details.title}
          placeholder="Who is it for?"
          on.input={desk.describe(it => it.title = copy value)}
        />
      </label>
      <label>
        "Venue"
        <input value={details.venue} on.input={desk.describe(it => it.venue = copy value)}/>
      </label>
      <label>
        "Date"
        <input type="date" value={details.date} on.change={desk.describe(it => it.date = value)}/>
      </label>
      <label>
        "Crew arrives"
        <input
          type="time"
          value={words.time_of_day(event.arrival)}
          on.change={desk.revise(it => it.arrival = words.clock_time(value))}
        />
      </label>
    </div>
    <GuestCount guests={event.guests}/>
  </section>
}

view GuestCount(guests: Guests) {
  // The slider's scale only follows the field, so that it doesn't shift under a drag.
  var scale = scale_for(guests)

  <div class="guests">
    <label>
      "Guests"
      <NumberField
        label="Guests"
        number={guests}
        on.change={
          desk.revise(it => it.guests = value)
          @scale = scale_for(value)
        }
      />
    </label>
    <input
      type="range"
      aria-label="Slide the guest count"
      min="1"
      max={max(@scale, guests)}
      value={guests}
      on.input={desk.slide_guests(value)}
      on.change={desk.end_slide()}
    />
  </div>
}

fn scale_for(guests: Guests) -> Int { min(max_guests, (guests / slider_step + 1) * slider_step) }
