// Searches for a timetable. Each attempt takes the lots in some order, and heats each as late as
// it can, which keeps food fresh and cabinets free. If none of them fits, the closest is mended.
// The search isn't exhaustive, but it gives the same answer each time that it's asked.
import random
import ./board { Board }
import ./event { Event, Lot }
import ./mending { mend }

const max_attempts = 100

// The first few attempts leave nothing to chance, since they give the tidiest timetables.
const plain_attempts = 4

// `reluctance[dish][oven]` is how many minutes earlier the dish would go into another oven, sooner
// than use this one. It lets a dish keep to one oven, where the latest slots alone would have it
// tie up them all.
type Strategy { order: List<Size>, reluctance: List<List<Int>> }

// `left_out` has each of the event's lots, with just its trays that found no place. `waiting` adds
// up the minutes for which each of the other trays waits to go out.
pub data Attempt { board: Board, left_out: List<Lot>, waiting: Int }

pub fn Attempt.trays_left_out(self) -> Int { @left_out.sum(lot => lot.trays) }

fn Attempt.rank(self) -> (Int, Int) { (@trays_left_out(), @waiting) }

// Returns the attempt that leaves out the fewest trays, and of those, holds food the least.
pub fn search(event: Event) -> Attempt {
  mend(event, search_until(event, best => best.rank() == (0, 0)))
}

// These agree with `search`, but save time by stopping at the first attempt that fits.
pub fn left_out_after_mending(event: Event) -> Int {
  mend(event, first_to_fit(event)).trays_left_out()
}

pub fn fits(event: Event) -> Bool { left_out_after_mending(event) == 0 }

// These skip the mending, for advice that compares many kitchens. What fits easily also fits.
pub fn left_out_before_mending(event: Event) -> Int { first_to_fit(event).trays_left_out() }
pub fn fits_easily(event: Event) -> Bool { left_out_before_mending(event) == 0 }

fn first_to_fit(event: Event) -> Attempt { search_until(event, best => best.trays_left_out() == 0) }

fn search_until(event: Event, is_good_enough: fn(Attempt) -> Bool) -> Attempt {
  lots = event.lots()
  var rng = random.new(1), strategy = fussiest_first(event, lots)
  var latest = attempt(event, lots, strategy)
  var best = copy latest

  for round in 1..max_attempts {
    if is_good_enough(best) { break }
    if round >= plain_attempts { strategy.shake(round, edit rng) }

    // Whatever was left out gets the first pick next time.
    strategy.order.sort_by(position => latest.left_out[position].trays == 0)
    latest = attempt(event, lots, strategy)
    if latest.rank() < best.rank() { best = latest }
  }

  best
}

// A later wave goes before an earlier one, since loads are placed from the serving time backward.
fn fussiest_first(event: Event, lots: [Lot]) -> Strategy {
  order = List
    .filled_by(lots.size, position => Size(position))
    .sorted_by(position => (lots[position].longest_wait(event), -lots[position].feeds.first))
  Strategy {
    order,
    reluctance: List.filled(event.dishes.size, List.filled(event.appliances.size, 0)),
  }
}

fn Strategy.shake(edit self, round: Int, edit rng: random.Rng) {
  if round % 10 == 0 { rng.shuffle(edit @order) }
  for edit row in @reluctance {
    for edit minutes in row { minutes = rng.below(round % 3 * 40 + 1) }
  }
}

fn attempt(event: Event, lots: [Lot], strategy: Strategy) -> Attempt {
  var board = Board(event)
  var left_out: List<Lot> = lots

  for position in strategy.order {
    reluctance = strategy.reluctance[lots[position].dish]
    while left_out[position].trays > 0 {
      decreases left_out[position].trays

      load = board.best_load(event, left_out[position], reluctance) else break
      board.add(event, load)
      left_out[position].trays -= load.lot.trays
    }
  }

  waiting = board.waiting(event)
  Attempt { board, left_out, waiting }
}
