// Ways out of a jam, and what needn't be rented when there's no jam.
import ./event { Appliance, ClockTime, Event, Guests, minutes_per_day }
import ./guest_counts { fewer_guests }
import ./jam { is_clear }
import ./renting
import ./scheduler { fits_easily }
import ./waves { Gap, WaveCount }

const earlier_steps: List<Int> = [5, 10, 15, 30, 45, 60, 90] + List.filled_by(23, i => (i + 2) * 60)
const later_steps = [5, 10, 15, 20, 30, 45, 60]
const offered_waves = [2, 3, 4]
const offered_gaps = [10, 15, 20, 30]

pub type Fix =
  | rent(List<Appliance>)
  | arrive(ClockTime)
  | delay(course: Size, minutes: Int)  // The courses that follow move with it.
  | stagger(course: Size, waves: WaveCount, gap: Gap)
  | fresh_trays(dish: Size)
  | drop(dish: Size)
  | seat(Guests)

pub fn Fix.applied_to(self, take event: Event) -> Event {
  match self {
    :rent(items) => renting.with_rented(event, items)
    :arrive(arrival) => Event { ..event, arrival }
    :delay(course, minutes) => delayed(event, course, minutes)
    :stagger(course, waves, gap) => {
      (event.courses[course].waves, event.courses[course].gap) = (waves, gap)
      event
    }
    :fresh_trays(dish) => {
      event.dishes[dish].has_fresh_trays = true
      event
    }
    :drop(dish) => event.without_dish(dish)
    :seat(guests) => Event { ..event, guests }
  }
}

fn Fix.clears(self, event: Event) -> Bool { is_clear(@applied_to(copy event)) }
fn Fix.clears_easily(self, event: Event) -> Bool { fits_easily(@applied_to(copy event)) }

fn delayed(take event: Event, course: Size, minutes: Int) -> Event {
  from = event.minute_of(event.courses[course].time)
  for position in 0..event.courses.size {
    time = event.courses[position].time
    if event.minute_of(time) >= from {
      event.courses[position].time = (time + minutes) % minutes_per_day
    }
  }

  event
}

// Every fix has been tried, and is enough by itself. Those that spare the client come first.
pub fn fixes(event: Event, blamed: Size, catalog: [Appliance]) -> List<Fix> {
  ideas: List<Fix?> = [
    event.overstretched(blamed).map(_ => Fix.fresh_trays(blamed)),
    earlier_arrival(event),
    renting.choose(event, catalog).map(items => Fix.rent(copy items)),
    later_course(event, event.dishes[blamed].course),
    fewest_waves(event, event.dishes[blamed].course),
    fewer_guests(event).map(guests => Fix.seat(guests)),
    if event.dishes.size > 1 { Fix.drop(blamed) } else { none },
  ]

  ideas.filter_map(idea => idea).filter(fix => fix.clears(event))
}

// `ladder` goes from the mildest fix to the strongest. If the strongest fails, the rest aren't
// tried.
fn mildest(event: Event, ladder: [Fix]) -> Fix? {
  if not (try ladder.last()).clears_easily(event) { return none }
  ladder.first_where(fix => fix.clears_easily(event))
}

fn earlier_arrival(event: Event) -> Fix? {
  earliest = event.earliest_arrival()
  mildest(event, earlier_steps.map(minutes => Fix.arrive(max(earliest, event.arrival - minutes))))
}

// It may be the next course that's in the blamed dish's way, so that's tried too.
fn later_course(event: Event, course: Size) -> Fix? {
  served_at = event.minute_of(event.courses[course].time)
  next = event.dishes
    .filter(dish => event.serving_time(dish) > served_at)
    .min_by(dish => event.serving_time(dish))

  if next is some(dish) and shortest_delay(event, dish.course) is some(fix) { return fix }
  shortest_delay(event, course)
}

fn shortest_delay(event: Event, course: Size) -> Fix? {
  mildest(event, later_steps.map(minutes => Fix.delay(course, minutes)))
}

// More waves or a longer gap can make things worse, so each is tried in turn.
fn fewest_waves(event: Event, course: Size) -> Fix? {
  if event.courses[course].waves > 1 { return none }

  starts = event.courses.map(it => event.minute_of(it.time))
  next = starts.filter(minute => minute > starts[course]).min()
  for waves in offered_waves {
    for gap in offered_gaps {
      if next is some(minute) and starts[course] + (waves - 1) * gap >= minute { break }
      if Fix.stagger(course, waves, gap).clears(event) { return :stagger(course, waves, gap) }
    }
  }

  none
}

// The dearest rented appliance that the event fits without.
pub fn needless_rental(event: Event) -> Size? {
  rented = (event.ovens() + event.cabinets()).filter(it => event.appliances[it].rent is not none)
  rented
    .sorted_by(position => -(event.appliances[position].rent else 0))
    .first_where(position => fits_easily((copy event).without_appliance(position)))
}
