import ./recipe { TrayPortions }
import ./waves { WaveCount }

type FewPortions = Int where 1 <= it <= 400

// The number of full trays, and the portions and wave of each of the others.
fn packed(portions: FewPortions, waves: WaveCount, is_fresh: Bool) -> (Int, List<(Int, Int)>) {
  packing = part_filled(Sharing { portions, per_tray: 30, waves, is_fresh })
  (packing.full_trays, packing.part_trays.map(tray => (Int(tray.portions), Int(tray.wave))))
}

test "the last tray gets what's left, if anything is" {
  expect packed(100, 1, false) == (3, [(10, 0)])
  expect packed(90, 1, false) == (3, [])
  expect packed(2, 1, false) == (0, [(2, 0)])
}

test "in waves, the short tray is the last to go out, which may be before the last wave" {
  expect packed(100, 3, false) == (3, [(10, 2)])
  expect packed(59, 4, false) == (1, [(29, 2)])
  expect packed(2, 3, false) == (0, [(2, 0)])
}

test "with fresh trays, each wave's last tray gets what's left of its share" {
  expect packed(100, 3, true) == (3, [(4, 0), (3, 1), (3, 2)])
  expect packed(91, 3, true) == (3, [(1, 0)])
  expect packed(2, 3, true) == (0, [(1, 0), (1, 1)])
}

// Deals the portions round the waves, and then puts them into trays one at a time.
fn filled_by_hand(sharing: Sharing) -> List<PartTray> {
  var plates = List.filled(sharing.waves, 0)
  for portion in 0..sharing.portions { plates[portion % sharing.waves] += 1 }

  var trays = List<PartTray>(), room = 0
  for wave, count in plates {
    if sharing.is_fresh { room = 0 }
    for _ in 0..count {
      if room == 0 {
        trays.push(PartTray { portions: 0, wave })
        room = sharing.per_tray
      }

      trays[trays.size - 1].portions += 1
      room -= 1
    }
  }

  trays
}

test "the trays are those that packing each portion by hand would fill" (
  portions: FewPortions,
  per_tray: TrayPortions,
  waves: WaveCount,
  is_fresh: Bool,
) {
  sharing = Sharing { portions, per_tray, waves, is_fresh }
  by_hand = filled_by_hand(sharing)
  expect part_filled(sharing) == Packing {
    full_trays: by_hand.count(tray => tray.portions == per_tray),
    part_trays: by_hand.filter(tray => tray.portions < per_tray),
  }

  expect spare(sharing) == by_hand.sum(tray => per_tray - tray.portions)
}
