// How many guests a kitchen can take. A jam can come and go as a party grows, so there are two ways
// to look. `exact_turning_point` misses nothing, but may need a search for every count.
// `estimate_by_halving` is quick, and its answer fits, but it can pass over a count.
import ./event { Event, Guests, max_guests }
import ./jam { is_clear }
import ./scheduler { fits_easily }

// Trying every smaller party would be a long wait beyond these.
const max_guests_scanned = 300
const max_dishes_scanned = 12

// For an event that fits, this is a party at least as large that also fits, where one more guest
// doesn't. In waves, every count up to it fits too. Without them, it's an estimate.
pub fn room_to_spare(event: Event) -> Guests {
  if event.dishes.all(dish => event.courses[dish.course].waves == 1) {
    return estimate_by_halving(event, counts_from(event.guests, max_guests))
  }

  larger = counts_from(event.guests + 1, max_guests)
  if exact_turning_point(event, :fits, larger) is some(jammed) { jammed - 1 } else { max_guests }
}

// For an event that jams, this is a smaller party that fits. It's the largest, within the limits
// above, since every count over the estimate is tried. Beyond them, it may be just the estimate.
pub fn fewer_guests(event: Event) -> Guests? {
  estimate = estimate_fewer(event)
  if event.dishes.size > max_dishes_scanned { return estimate }

  over_estimate = counts_from((estimate else 0) + 1, min(event.guests - 1, max_guests_scanned))
  exact_turning_point(event, :jams, over_estimate.reversed()) else estimate
}

// The counts at which a shared tray jams are left out, since a larger party may fit again.
fn estimate_fewer(event: Event) -> Guests? {
  var party = copy event, counts = List<Guests>()
  for guests in 1..event.guests {
    party.guests = guests
    if not party.is_overstretched() { counts.push(guests) }
  }

  if not is_clear(for_party(event, try counts.first())) { return none }
  estimate_by_halving(event, counts)
}

type Outcome = fits | jams

// The first of `counts` whose outcome isn't `now`, which is the event's own. A count that has the
// same trays as the one before it has the same outcome, so it needs no search.
fn exact_turning_point(event: Event, now: Outcome, counts: [Guests]) -> Guests? {
  var party = copy event, last_lots = event.lots()
  for guests in counts {
    party.guests = guests
    lots = party.lots()
    if lots == last_lots { continue }
    if is_clear(party) != (now is :fits) { return guests }
    last_lots = lots
  }

  none
}

// One of `counts` that fits, where the next doesn't. They go up, and the first has to fit. Mending
// is slow, so it's only tried where the easy fits end, and beyond that if it helps there.
fn estimate_by_halving(event: Event, counts: [Guests]) -> Guests {
  easy = bisect(counts, guests => fits_easily(for_party(event, guests)))
  rest = counts[easy + 1..]
  if rest.is_empty() or not is_clear(for_party(event, rest[0])) { return counts[easy] }
  rest[bisect(rest, guests => is_clear(for_party(event, guests)))]
}

fn bisect(counts: [Guests], is_fitting: fn(Guests) -> Bool) -> Size {
  var low: Size = 0, high = counts.size
  while high - low > 1 {
    middle = (low + high) / 2
    if is_fitting(counts[middle]) { low = middle } else { high = middle }
  }

  low
}

fn for_party(event: Event, guests: Guests) -> Event { Event { ..event, guests } }

// This is empty if `last` is below `first`.
fn counts_from(first: Int, last: Int) -> List<Guests> {
  var counts = List<Guests>()
  for guests in first..=last { counts.push(guests) }
  counts
}
