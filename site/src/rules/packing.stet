// How a dish's trays are filled when only the portions that were ordered are packed.
import ./event { Event }
import ./waves { Sharing, Wave }

// A tray that isn't filled to the top, and the wave at which it goes out.
pub data PartTray { portions: Size, wave: Wave }

pub data Packing { full_trays: Size, part_trays: List<PartTray> }

// Trays are filled in turn, so only the last is short, or with fresh trays the last of each wave.
pub fn part_filled(sharing: Sharing) -> Packing {
  // Just what was ordered is packed, in as many trays as it would take if they were all full.
  claim result.full_trays * sharing.per_tray + result.part_trays.sum(tray => tray.portions)
    == sharing.portions
  claim result.full_trays + result.part_trays.size == sharing.trays()
  claim every tray in result.part_trays {
    0 < tray.portions < sharing.per_tray
      and tray.wave < sharing.waves
      and sharing.trays_at(tray.wave) > 0
  }

  claim if not sharing.is_fresh { result.part_trays.size <= 1 }

  // The trays that are short are at the right waves.
  claim every wave in 0..=sharing.waves {
    sharing.opened_before(wave) * sharing.per_tray
        - unfilled_before(result.part_trays, sharing.per_tray, wave)
      == gone_out_before(sharing, wave)
  }

  var full_trays: Size = 0, part_trays = List<PartTray>()
  for wave in 0..sharing.waves {
    spec so_far = gone_out_before(sharing, wave)

    invariant full_trays * sharing.per_tray + part_trays.sum(tray => tray.portions) == so_far
    invariant full_trays + part_trays.size == sharing.opened_before(wave)
    invariant if not sharing.is_fresh {
      part_trays.is_empty() or (part_trays.size == 1 and so_far == sharing.portions)
    }

    invariant every cut in 0..=sharing.waves {
      spec done = min(cut, wave)
      sharing.opened_before(done) * sharing.per_tray
          - unfilled_before(part_trays, sharing.per_tray, cut)
        == gone_out_before(sharing, done)
    }

    proof a_wave_has_one_short_tray_at_most(sharing, wave)
    portions = portions_going_out(sharing, wave)
    full_trays += portions / sharing.per_tray
    left = portions % sharing.per_tray
    if left > 0 { part_trays.push(PartTray { portions: left, wave }) }
  }

  Packing { full_trays, part_trays }
}

// The room that's left in the part-filled trays of the first so many waves.
pub spec fn unfilled_before(trays: [PartTray], per_tray: Int, wave: Int) -> Int {
  trays.sum(tray => if tray.wave < wave { per_tray - tray.portions } else { 0 })
}

proof fn a_wave_has_one_short_tray_at_most(sharing: Sharing, wave: Wave) {
  require wave < sharing.waves

  spec portions = portions_going_out(sharing, wave)
  claim sharing.trays_at(wave)
    == portions / sharing.per_tray + (if portions % sharing.per_tray > 0 { 1 } else { 0 })

  if sharing.is_fresh { waves.fresh_trays_suit_one_wave(sharing, wave) }
}

// The ordered portions in the trays that go out at this wave. Later waves may eat some of them.
pub fn portions_going_out(sharing: Sharing, wave: Wave) -> Size {
  gone_out_before(sharing, wave + 1) - gone_out_before(sharing, wave)
}

fn gone_out_before(sharing: Sharing, wave: Size) -> Size {
  if sharing.is_fresh { return sharing.portions_before(wave) }

  min(sharing.portions, sharing.opened_before(wave) * sharing.per_tray)
}

// The portions that nobody eats if every tray is filled to the top.
pub fn spare(sharing: Sharing) -> Size { sharing.trays() * sharing.per_tray - sharing.portions }

pub fn portions_saved(event: Event) -> Int {
  claim result
    == if event.has_part_filled_trays {
      event.dishes.sum(
        dish => event.trays_of(dish) * dish.recipe.portions_per_tray - dish.portions(event.guests)
      )
    } else {
      0
    }

  if not event.has_part_filled_trays { return 0 }

  event.dishes.sum(dish => spare(event.sharing(dish)))
}
