// How a dish's trays are filled when only the portions that were ordered are packed.
import ./event { Event }
import ./waves { Sharing, Wave }

// A tray that isn't filled to the top, and the wave at which it goes out.
pub data PartTray { portions: Size, wave: Wave }

pub data Packing { full_trays: Size, part_trays: List<PartTray> }

// Trays are filled in turn, so only the last is short, or with fresh trays the last of each wave.
pub fn part_filled(sharing: Sharing) -> Packing {
  var full_trays: Size = 0, part_trays = List<PartTray>()
  for wave in 0..sharing.waves {
    portions = going_out(sharing, wave)
    full_trays += portions / sharing.per_tray
    left = portions % sharing.per_tray
    if left > 0 { part_trays.push(PartTray { portions: left, wave }) }
  }

  Packing { full_trays, part_trays }
}

// The ordered portions in the trays that go out at this wave. Later waves may eat some of them.
pub fn going_out(sharing: Sharing, wave: Wave) -> Size {
  gone_out_before(sharing, wave + 1) - gone_out_before(sharing, wave)
}

fn gone_out_before(sharing: Sharing, wave: Size) -> Size {
  if sharing.is_fresh { return sharing.portions_before(wave) }

  min(sharing.portions, sharing.opened_before(wave) * sharing.per_tray)
}

// The portions that nobody eats if every tray is filled to the top.
pub fn spare(sharing: Sharing) -> Size { sharing.trays() * sharing.per_tray - sharing.portions }

pub fn portions_saved(event: Event) -> Int {
  if not event.has_part_filled_trays { return 0 }

  event.dishes.sum(dish => spare(event.sharing(dish)))
}
