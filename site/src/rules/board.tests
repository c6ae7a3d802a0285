type Small = Int where 1 <= it <= 12

test "the peak is what counting each minute gives" (
  visits: List<(Small, Small, Small)>,
  from: Small,
  minutes: Small,
) {
  var stays = List<Stay>(), counts = List.filled(24, 0)
  for (start, length, trays) in visits {
    add_stay(edit stays, Stay { from: start, to: start + length, trays })
    for minute in start..start + length { counts[minute] += trays }
  }

  expect peak(stays, from, from + minutes) == counts[from..from + minutes].max()
}
