// The kitchen check: the scheduler proposes a timetable, and it counts only if it's sound.
import ./book_limits { BookLimits }
import ./event { Event }
import ./jam { Jam }
import ./scheduler
import ./timetable { Tray, is_sound }

pub type Verdict = no_dishes | fits(List<Tray>) | jammed(Jam)

// An order's event as the check and its advice take it, with the hold limits that count and every
// tray full. A part-filled tray is heated like any other, so ticking that box needs no new check.
// It's for judging the order, and is never saved or packed from.
pub fn as_checked(event: Event, book: BookLimits) -> Event {
  book.applied_to(Event { ..event, has_part_filled_trays: false })
}

pub fn check(event: Event) -> Verdict {
  claim if result is :fits(trays) { is_sound(event, trays) }
  claim (result is :no_dishes) == event.dishes.is_empty()
  claim terminates

  if event.dishes.is_empty() { return :no_dishes }
  closest = scheduler.search(event)
  if closest.trays_left_out() > 0 { return :jammed(jam.explain(event, closest)) }

  trays = closest.board.trays(event)
  if not is_sound(event, trays) { panic("the scheduler broke a rule of the timetable") }
  :fits(trays)
}
