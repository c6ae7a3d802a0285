// An order, and the only ways in which it can be confirmed or changed.
import json { Json }
import time
import ./book_limits { BookLimits }
import ./check { as_checked, check }
import ./event { Event, Guests }
import ./timetable { Tray, is_sound }

// The check doesn't depend on these, but another venue has other ovens, so a new one reopens it.
pub data Details { title: Text = "", venue: Text = "", date: time.Date? = none }

// A reopened order remembers how many guests it was last confirmed for.
type Status = draft | confirmed(trays: List<Tray>) | reopened(guests: Guests)

// What an order is shown as. It's `overheld` while its confirmed timetable holds these dishes for
// longer than the book allows. That's never saved, so putting the book right brings it back.
pub type Standing =
  | draft(has_moved: Bool)
  | confirmed(trays: List<Tray>)
  | reopened(guests: Guests, has_moved: Bool)
  | overheld(dishes: List<Size>)

// The status is private, so that nothing can show an order as confirmed without asking the book.
// `has_moved` is whether the venue has been changed since the order was last confirmed, or since it
// was copied. A copy inherits it.
pub type Order {
  pub readonly details: Details,
  pub readonly event: Event,
  status: Status,
  has_moved: Bool = false,
  is_copy: Bool = false,
}
  // A confirmed order's timetable is sound for the guests, menu and kitchen that it has now.
  claim if @status is :confirmed(trays) { is_sound(@event, trays) }
  claim if @has_moved { @status is :reopened(_) or (@is_copy and @status is :draft) }

  // Nothing that changes the venue leaves an order confirmed.
  claim every method {
    if @details.venue != old @details.venue { @status is not :confirmed(_) }
  }

  // A copy stays a copy and notes any change of venue, and only confirming forgets one.
  claim every method {
    @is_copy == old @is_copy
      and (if @is_copy and @details.venue != old @details.venue { @has_moved })
      and (if old @has_moved { @has_moved or @status is :confirmed(_) })
  }

pub Order is Json

pub fn Order.new(take details: Details, take event: Event) -> Order {
  claim result.status is :draft and result.event == event
  claim not result.is_copy and not result.has_moved

  Order { details, event, status: :draft }
}

// A copy keeps the venue, the menu and the kitchen, and has to be confirmed by itself.
pub fn Order.copied_as(self, take title: Text) -> Order {
  claim result.is_copy and result.status is :draft and result.has_moved == @has_moved
  claim result.event == @event and result.details.venue == @details.venue

  Order { ..self, details: Details { title, venue: @details.venue }, status: :draft, is_copy: true }
}

pub fn Order.standing(self, book: BookLimits) -> Standing {
  // The book can only withhold the timetable that was confirmed, and never alters it.
  claim if result is :confirmed(shown) { @status == :confirmed(shown) }
  claim (result is :confirmed(_) | :overheld(_)) == (@status is :confirmed(_))

  // A move is never hidden.
  claim (result is :draft(has_moved: true) | :reopened(_, has_moved: true)) == @has_moved

  match @status {
    :draft => :draft(@has_moved)
    :reopened(guests) => :reopened(guests, @has_moved)
    :confirmed(trays) => {
      dishes = book.overheld(@event, trays)
      if dishes.is_empty() { :confirmed(trays) } else { :overheld(dishes) }
    }
  }
}

// Returns false, and changes nothing, unless the kitchen check passes.
pub fn Order.confirm(edit self, book: BookLimits) -> Bool {
  spec verdict = check(as_checked(old @event, book))
  claim result == (verdict is :fits(_))
  claim if result { @status is :confirmed(_) } else { identical(self, old self) }

  // What's confirmed is the very timetable that the check shows.
  claim if verdict is :fits(shown) { @standing(book) == :confirmed(shown) }
  claim @event == old @event and @details == old @details

  :fits(trays) = check(as_checked(@event, book)) else return false
  if not is_sound(@event, trays) { panic("the book loosened a limit of the order's") }
  (@status, @has_moved) = (:confirmed(trays), false)
  true
}

pub fn Order.revise(edit self, take event: Event) {
  claim @event == event and @details == old @details and @has_moved == old @has_moved

  // Changing the guest count reopens the check, even if the same trays would still do.
  claim if event.guests != old @event.guests { @status is not :confirmed(_) }

  // So does any other change, and only a change. Nothing here confirms an order.
  claim if old @status is :confirmed(_) and event != old @event {
    @status == :reopened(old @event.guests)
  } else {
    @status == old @status
  }

  if event == @event { return }
  @reopen()
  @event = event
}

pub fn Order.describe(edit self, take details: Details) {
  spec is_new_venue = (old details).venue != old @details.venue
  claim @details == details and @event == old @event

  // The name and the date reopen nothing, and the old venue doesn't bring back a confirmation.
  claim if old @status is :confirmed(_) and is_new_venue {
    @status == :reopened(@event.guests)
  } else {
    @status == old @status
  }

  // A move is remembered even if something else had already reopened the order.
  claim @has_moved == (old @has_moved or (is_new_venue and (@is_copy or @status is not :draft)))

  if details.venue != @details.venue {
    @reopen()
    @has_moved = @is_copy or @status is :reopened(_)
  }

  @details = details
}

fn Order.reopen(edit self) {
  if @status is :confirmed(_) { @status = :reopened(@event.guests) }
}
