// Chooses equipment to rent. It favors what's cheap, but doesn't try every combination.
import ./event { Appliance, Event }
import ./scheduler { fits_easily, left_out_before_mending }

// Each round adds up to two items, and past a van load it's time to think again.
const max_rounds = 6

pub fn price(items: [Appliance]) -> Int { items.sum(item => item.rent else 0) }

pub fn with_rented(take event: Event, items: [Appliance]) -> Event {
  for item in items { event.add_appliance(item) }
  event
}

// Returns equipment from `catalog` with which the event fits, if it finds any.
pub fn choose(event: Event, catalog: [Appliance]) -> List<Appliance>? {
  offers = singles_and_pairs(catalog)

  var chosen = List<Appliance>(), left_out = left_out_before_mending(event)
  for _ in 0..max_rounds {
    if left_out == 0 { break }
    (offer, still_left) = try best_offer(with_rented(copy event, chosen), left_out, offers)
    chosen += offer
    left_out = still_left
  }

  if left_out > 0 { none } else { pared_down(event, chosen) }
}

// An oven may be no use without a cabinet, so pairs are tried too. The cheapest comes first.
fn singles_and_pairs(catalog: [Appliance]) -> List<List<Appliance>> {
  var offers = List<List<Appliance>>()
  for position, item in catalog {
    offers.push([item])
    for other in catalog[..position + 1] { offers.push([other, item]) }
  }

  offers.sorted_by(offer => price(offer))
}

// Returns the cheapest offer that clears the jam, or else the one that places the most trays for
// the money, with how many trays it still leaves out.
fn best_offer(event: Event, left_out: Int, offers: [List<Appliance>]) -> (List<Appliance>, Int)? {
  var helpful = List<(List<Appliance>, Int)>()
  for offer in offers {
    still_left = left_out_before_mending(with_rented(copy event, offer))
    if still_left == 0 { return (offer, 0) }
    if still_left < left_out { helpful.push((offer, still_left)) }
  }

  helpful.min_by(
    ((offer, still_left)) => (price(offer) * 100 / (left_out - still_left), still_left)
  )
}

// A later round can make an earlier one's choice needless.
fn pared_down(event: Event, take chosen: List<Appliance>) -> List<Appliance> {
  chosen.sort_by(item => item.rent else 0)
  for position in reverse 0..chosen.size {
    others = chosen[..position] + chosen[position + 1..]
    if fits_easily(with_rented(copy event, others)) { chosen = others }
  }

  chosen
}
