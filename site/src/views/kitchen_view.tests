import test_tabs { open_tab, wait }
import ../steps { fill, read, set_waves, supper }

with test_tabs

test "the picture starts at the busiest minute, with what's on each shelf" {
  tab = open_tab("/")
  expect read(tab, ".now") == ["6:15 PM"]
  expect read(tab, ".readout") == ["210 °C", "180 °C", "Warm"]
  expect read(tab, "figcaption") == ["Range oven 4/4", "Wall oven 4/4", "Warming cabinet 6/6"]
  expect read(tab, ".unit:nth-child(2) .tray") == List.filled(4, "Roast salmon 15 min")
}

test "a tray is gone from its shelf in the minute that it's served" {
  tab = open_tab("/")
  tab.type("Time of day", "{18 * 60 + 29}")
  expect read(tab, ".tray small") == List.filled(14, "1 min")
  tab.type("Time of day", "{18 * 60 + 30}")
  expect read(tab, ".readout") == ["Empty", "Empty", "Empty"] and read(tab, ".tray") == []
}

test "trays that wait on the counter are shown there" {
  tab = open_tab("/")
  fill(tab, "On the counter, without a cabinet", "20")
  tab.type("Time of day", "{18 * 60 + 29}")
  expect read(tab, ".counter .tray").size == 8 and read(tab, ".cabinet .tray") == []
}

test "playback runs through the evening, and survives the menu shrinking under it" {
  tab = open_tab("/")
  tab.click("Play")
  expect read(tab, ".now") == ["4:25 PM"]
  wait(12s)
  tab.click("Pause")
  paused_at = read(tab, ".now")
  wait(5s)
  expect read(tab, ".now") == paused_at and paused_at[0].starts_with("6:")

  tab.click("Play")
  tab.click("Remove Dessert")
  wait(5s)
  expect read(tab, ".now") == ["6:40 PM"] and tab.is_visible("Play")
}

test "playback goes on to the last wave, and each takes its own trays" {
  tab = supper("Beef lasagne", 64, 2)
  set_waves(tab, 2, 35)
  for (minute, waiting, heating) in [(29, 2, 2), (30, 0, 2), (64, 0, 2), (65, 0, 0)] {
    tab.type("Time of day", "{18 * 60 + minute}")
    expect (read(tab, ".counter .tray").size, read(tab, ".window .tray").size) == (waiting, heating)
  }

  tab.click("Play")
  wait(20s)
  expect read(tab, ".now") == ["7:15 PM"] and tab.is_visible("Play")
}
