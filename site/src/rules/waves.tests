type FewPortions = Int where 1 <= it <= 400

fn potatoes(is_fresh: Bool) -> Sharing {
  Sharing { portions: 100, per_tray: 30, waves: 3, is_fresh }
}

fn tray_by_tray(sharing: Sharing) -> List<(Int, Int)> {
  sharing.feedings().flat_map(((fed, trays)) => List.filled(trays, (Int(fed.first), Int(fed.last))))
}

// Deals the portions round the waves like cards, and then serves them one at a time. Returns the
// first and last wave that each tray feeds.
pub fn served_by_hand(
  portions: Int,
  per_tray: Int,
  waves: Int,
  is_fresh: Bool,
) -> List<(Int, Int)> {
  var plates = List.filled(waves, 0)
  for portion in 0..portions { plates[portion % waves] += 1 }

  var trays = List<(Int, Int)>(), in_tray = 0
  for wave, count in plates {
    if is_fresh { in_tray = 0 }
    for _ in 0..count {
      if in_tray == 0 {
        trays.push((wave, wave))
        in_tray = per_tray
      }

      trays[trays.size - 1].1 = wave
      in_tray -= 1
    }
  }

  trays
}

test "earlier waves take the odd portions, and what's left in a tray feeds the next" {
  expect [0, 1, 2].map(wave => potatoes(false).portions_at(wave)) == [34, 33, 33]
  expect tray_by_tray(potatoes(false)) == [(0, 0), (0, 1), (1, 2), (2, 2)]
}

test "fresh trays are never shared" {
  expect tray_by_tray(potatoes(true)) == [(0, 0), (0, 0), (1, 1), (1, 1), (2, 2), (2, 2)]
}

test "a wave that gets no portions has no tray, and keeps none waiting" {
  expect tray_by_tray(Sharing { portions: 2, per_tray: 8, waves: 3, is_fresh: false }) == [(0, 1)]
  expect tray_by_tray(Sharing { portions: 2, per_tray: 8, waves: 3, is_fresh: true })
    == [(0, 0), (1, 1)]
}

test "the trays are those that serving each portion by hand would use" (
  portions: FewPortions,
  per_tray: TrayPortions,
  waves: WaveCount,
  is_fresh: Bool,
) {
  sharing = Sharing { portions, per_tray, waves, is_fresh }
  by_hand = served_by_hand(portions, per_tray, waves, is_fresh)
  expect tray_by_tray(sharing) == by_hand and sharing.trays() == by_hand.size
  for wave in 0..waves {
    expect sharing.trays_at(wave) == by_hand.count(tray => tray.0 == wave)
  }
}
