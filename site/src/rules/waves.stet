// How a dish's portions are shared among the waves of its course, and which trays feed which.
import ./recipe { TrayPortions }

const max_waves = 8

pub type WaveCount = Int where 1 <= it <= max_waves, "Enter 1 to 8 waves."
pub type Gap = Int where 5 <= it <= 60, "Enter 5 to 60 minutes."

// The most that an order can ask for is 5,000% of 2,000 guests.
pub type Portions = Int where 0 <= it <= 100_000

// Waves count from 0.
pub type Wave = Int where 0 <= it < max_waves

// The waves that one tray feeds. It goes out at the first, and is held until the last.
pub data Feeding { first: Wave = 0, last: Wave = 0 } where first <= last

// With `is_fresh`, each wave has whole trays of its own. Otherwise trays are used up in turn.
pub data Sharing { portions: Portions, per_tray: TrayPortions, waves: WaveCount, is_fresh: Bool }

pub fn Sharing.portions_at(self, wave: Wave) -> Size {
  claim if wave < @waves {
    result == @portions / @waves + (if wave < @portions % @waves { 1 } else { 0 })
  }

  @portions_before(wave + 1) - @portions_before(wave)
}

// The trays that go out at this wave.
pub fn Sharing.trays_at(self, wave: Wave) -> Size {
  @opened_before(wave + 1) - @opened_before(wave)
}

pub fn Sharing.trays(self) -> Size { @opened_before(@waves) }

// These three count what the first so many waves have had. Earlier waves take the odd portions.
pub fn Sharing.portions_before(self, wave: Size) -> Size {
  wave * (@portions / @waves) + min(wave, @portions % @waves)
}

pub fn Sharing.opened_before(self, wave: Size) -> Size {
  if not @is_fresh { return @trays_for(@portions_before(wave)) }

  (even_share, larger) = (@portions / @waves, min(wave, @portions % @waves))
  larger * @trays_for(even_share + 1) + (wave - larger) * @trays_for(even_share)
}

// A tray is finished once no later wave will eat from it.
pub fn Sharing.finished_before(self, wave: Size) -> Size {
  eaten = @portions_before(wave)
  if @is_fresh or eaten == @portions { @opened_before(wave) } else { eaten / @per_tray }
}

fn Sharing.trays_for(self, portions: Size) -> Size {
  // Whole trays cover every portion, and one tray fewer wouldn't.
  claim result * @per_tray >= portions
  claim (result - 1) * @per_tray < portions

  portions.ceil_div(@per_tray)
}

// Whether some tray goes out by the first of these waves, and is still needed at the last.
pub spec fn Sharing.has_tray_spanning(self, feeds: Feeding) -> Bool {
  feeds.last < @waves and @finished_before(feeds.last) < @opened_before(feeds.first + 1)
}

// Every tray in turn, as how many feed each run of waves.
pub fn Sharing.feedings(self) -> List<(Feeding, Size)> {
  claim every (feeds, _) in result { @has_tray_spanning(feeds) }

  var found = List<(Feeding, Size)>()
  for first in 0..@waves {
    for last in first..@waves {
      from = max(@opened_before(first), @finished_before(last))
      to = min(@opened_before(first + 1), @finished_before(last + 1))
      if from < to { found.push((Feeding { first, last }, to - from)) }
    }
  }

  found
}

pub proof fn fresh_trays_suit_one_wave(sharing: Sharing, wave: Wave) {
  require sharing.is_fresh, wave < sharing.waves

  spec trays = sharing.trays_at(wave)
  claim (trays - 1) * sharing.per_tray < sharing.portions_at(wave) <= trays * sharing.per_tray
}

pub proof fn trays_hold_what_is_eaten(sharing: Sharing, from: Size, to: Size) {
  require from <= to <= sharing.waves
  claim (sharing.opened_before(to) - sharing.finished_before(from)) * sharing.per_tray
    >= sharing.portions_before(to) - sharing.portions_before(from)

  if sharing.is_fresh and from < to {
    trays_hold_what_is_eaten(sharing, from, to - 1)
    fresh_trays_suit_one_wave(sharing, to - 1)
  }
}
