// The fixes for a jam, and what there is to spare once it has gone.
import icons { Icon }
import locale
import ../rules/advice { Fix }
import ../rules/event { Event, max_guests }
import ../rules/guest_counts
import ../rules/renting
import ../state/desk
import ../state/pantry
import ./words

// Advice takes many searches, so it waits for a pause in the changes. Each answer is kept with the
// event that it's for, and is never shown for another.
const pause = 250ms

pub view WaysOut(event: Event, blamed: Size) {
  var answer: (Event, List<Fix>)? = none
  live found = if @answer is some((asked, fixes)) and asked == event { fixes } else { none }

  task find {
    restart on event, pantry.rentals

    await sleep(pause)
    @answer = (event, advice.fixes(event, blamed, pantry.rentals))
  }

  <div class="ways-out screen-only" aria-busy={@found is none}>
    match @found {
      none => <p class="muted">"Looking for ways out…"</p>
      some([]) => <p>
        "No single change was found that clears this. Start with that dish, or with the kitchen."
      </p>
      some(fixes) => for position, fix in fixes key position {
        <FixButton event={event} fix={fix}/>
      }
    }
  </div>
}

view FixButton(event: Event, fix: Fix) {
  (action, detail) = describe(event, fix)

  <button
    class="plain fix"
    aria-label={action}
    on.click={desk.revise(it => it = fix.applied_to(copy it))}
  >
    match fix {
      :rent(_) => <Icon name={icons.truck}/>
      :arrive(_) => <Icon name={icons.alarm_clock}/>
      :delay(_, _) => <Icon name={icons.clock}/>
      :stagger(_, _, _) => <Icon name={icons.layers}/>
      :fresh_trays(_) => <Icon name={icons.sparkles}/>
      :drop(_) => <Icon name={icons.utensils_crossed}/>
      :seat(_) => <Icon name={icons.users}/>
    }
    <span><strong>{action}</strong><small class="muted">{detail}</small></span>
  </button>
}

fn describe(event: Event, fix: Fix) -> (Text, Text) {
  match fix {
    :rent(items) => {
      var counts = Map<Text, Int>()
      for item in items { counts.get_or_insert(item.name, 0) += 1 }
      names = counts.map((name, count) => "{count} × {name}")
      ("Rent {locale.list(names)}", "{words.money(renting.price(items))}, with the same menu")
    }
    :arrive(arrival) =>
      ("Arrive at {words.clock(arrival)}", "{words.minutes(event.arrival - arrival)} earlier")
    :delay(course, minutes) => {
      time = words.clock(event.courses[course].time + minutes)
      (
        "Serve {event.course_name(course)} at {time}",
        "{words.minutes(minutes)} later, as is any course after it",
      )
    }
    :stagger(course, waves, gap) => {
      last = words.clock(event.courses[course].time + (waves - 1) * gap)
      (
        "Serve {event.course_name(course)} in {waves} waves, {words.minutes(gap)} apart",
        "The last is at {last}",
      )
    }
    :fresh_trays(dish) => {
      extra = fix.applied_to(copy event).total_trays() - event.total_trays()
      (
        "Fresh trays of {event.dish_name(dish)} for each wave",
        extra.with_noun("more tray", "more trays"),
      )
    }
    :drop(dish) => ("Drop {event.dish_name(dish)}", "Everything else fits without it")
    :seat(guests) => ("Cater for {words.guests(guests)}", "{event.guests - guests} fewer")
  }
}

pub view RoomToSpare(event: Event) {
  var answer: (Event, (Int, Size?))? = none
  live found = if @answer is some((asked, spare)) and asked == event { spare } else { none }

  task find {
    restart on event

    await sleep(pause)
    @answer = (event, (guest_counts.room_to_spare(event), advice.needless_rental(event)))
  }

  <div class="spare screen-only" aria-busy={@found is none}>
    (most, needless) = @found else return
    <p class="headroom">{headroom(event.guests, most)}</p>
    if needless is some(position) {
      <button class="link" on.click={desk.revise(it => _ = it.appliances.remove(position))}>
        "It also fits without renting {event.appliances[position].name}. Take it off."
      </button>
    }
  </div>
}

fn headroom(guests: Int, most: Int) -> Text {
  if most == max_guests {
    return "This kitchen would cope with {max_guests.with_commas()} guests."
  }

  if most == guests { return "It’s tight: one more guest would jam it." }
  "This kitchen would cope with {most} guests, but not {most + 1}."
}
