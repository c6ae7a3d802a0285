// Tries to mend a timetable that leaves a few trays out. The scheduler's attempts place a lot's
// trays one after another, but a tight order may need them split around other dishes. So this makes
// one small change at a time to the order in which loads are placed, and keeps it if it's no worse.
import random
import ./board { Board, Load }
import ./event { Event, Lot }
import ./scheduler { Attempt }

// This is enough for a few thousand changes to a usual order that's one tray short.
const max_effort = 1_200_000

// A lot, or part of one, that's placed together, in `oven` if it has room.
data Batch { lot: Lot, oven: Size? = none, left_out: Size = 0 }

data Layout { batches: List<Batch>, board: Board, left_out: Int }

// Returns `closest` itself, unless it finds an attempt that leaves out fewer trays.
pub fn mend(event: Event, take closest: Attempt) -> Attempt {
  var fewest = closest.trays_left_out()
  if fewest == 0 { return closest }

  var rng = random.new(1), effort = 0
  var layout = lay_out(event, batches_of(closest), fewest) else return closest
  while fewest > 0 and effort < max_effort {
    // It gives up sooner when there's less hope, and when each change takes longer to try.
    effort += fewest * (layout.batches.size + 10).pow(2)

    // Now and then it takes a step back, to get out of a dead end.
    allowed = layout.left_out + (if rng.below(20) == 0 { 1 } else { 0 })
    layout = lay_out(event, changed(event, copy layout.batches, edit rng), allowed) else continue
    if layout.left_out < fewest { (closest, fewest) = (layout.attempt(event), layout.left_out) }
  }

  closest
}

fn batches_of(attempt: Attempt) -> List<Batch> {
  var batches = attempt.board.loads.map(load => Batch { lot: load.lot, oven: load.oven })
  for lot in attempt.left_out {
    if lot.trays > 0 { batches.push(Batch { lot }) }
  }

  batches
}

// Moves a batch, or part of one, and may send it to another oven.
fn changed(event: Event, take batches: List<Batch>, edit rng: random.Rng) -> List<Batch> {
  var from = rng.below(batches.size), to = rng.below(batches.size)

  // Often it's one that was left out, which then gets an earlier turn.
  if rng.below(3) == 0 {
    for _ in 0..batches.size {
      if batches[from].left_out > 0 { break }
      from = (from + 1) % batches.size
    }

    to = rng.below(from + 1)
  }

  var moved = copy batches[from]
  if rng.below(7) == 0 { moved.lot.trays = rng.between(1, moved.lot.trays) }
  if rng.below(4) == 0 {
    ovens = event.ovens()
    moved.oven = ovens.get(rng.below(ovens.size + 1))
  }

  batches[from].lot.trays -= moved.lot.trays
  batches.insert(to, moved)
  batches.retain(batch => batch.lot.trays > 0)
  batches
}

// Places the batches in turn. Returns none as soon as more than `allowed` trays are left out.
fn lay_out(event: Event, take batches: List<Batch>, allowed: Int) -> Layout? {
  var board = Board(event), left_out = 0
  no_reluctance = List.filled(event.appliances.size, 0)
  for edit batch in batches {
    batch.left_out = batch.lot.trays
    while batch.left_out > 0 {
      decreases batch.left_out

      load = batch.in_own_oven(event, board)
        else (board.best_load(event, batch.unplaced(), no_reluctance) else break)
      board.add(event, load)
      batch.left_out -= load.lot.trays
    }

    left_out += batch.left_out
    if left_out > allowed { return none }
  }

  Layout { batches, board, left_out }
}

fn Batch.unplaced(self) -> Lot { Lot { ..@lot, trays: @left_out } }

fn Batch.in_own_oven(self, event: Event, board: Board) -> Load? {
  board.latest_load(event, @unplaced(), try @oven)
}

fn Layout.attempt(self, event: Event) -> Attempt {
  left_out = event.lots().map(lot => {
    batches = @batches.filter(batch => batch.lot.dish == lot.dish and batch.lot.feeds == lot.feeds)
    Lot { ..lot, trays: batches.sum(batch => batch.left_out) }
  })

  Attempt { board: @board, left_out, waiting: @board.waiting(event) }
}
