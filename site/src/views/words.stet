// How times, temperatures and counts are written throughout the page.
import locale
import time
import ../rules/event { Appliance, ClockTime, minutes_per_day }
import ../rules/order { Details }
import ../rules/recipe { Recipe }

pub fn time_of_day(minute: Int) -> time.TimeOfDay {
  time.TimeOfDay.from_ms_since_midnight(minute.floor_mod(minutes_per_day) * 60_000)
}

pub fn clock_time(of_day: time.TimeOfDay) -> ClockTime { Int(of_day.hour) * 60 + of_day.minute }

pub fn clock(minute: Int) -> Text { locale.time(time_of_day(minute)) }

pub fn trays(count: Int) -> Text { count.with_noun("tray", "trays") }

pub fn guests(count: Int) -> Text { count.with_noun("guest", "guests") }

pub fn minutes(count: Int) -> Text { count.with_noun("minute", "minutes") }

pub fn temperatures(recipe: Recipe) -> Text {
  if recipe.coolest == recipe.hottest { return "{recipe.coolest} °C" }
  "{recipe.coolest}–{recipe.hottest} °C"
}

pub fn title(details: Details) -> Text {
  if details.title.is_blank() { "Untitled order" } else { details.title }
}

pub fn capacity(appliance: Appliance) -> Text {
  shelves = appliance.shelves.with_noun("shelf", "shelves")
  match appliance.kind {
    :oven(hottest) => "{shelves} · up to {hottest} °C"
    :cabinet => "{shelves} · keeps warm"
  }
}

pub fn heating(recipe: Recipe) -> Text {
  "{temperatures(recipe)} · {recipe.heating_minutes} min · holds {recipe.hold_limit} min"
}

pub fn kind(appliance: Appliance) -> Str {
  if appliance.is_oven() { "oven" } else { "cabinet" }
}

pub fn money(price: Int) -> Text { "${price.with_commas()}" }
