// Turns a timetable into the rows and blocks of the timeline.
import ../rules/event { Event }
import ../rules/timetable { Tray }
import ../rules/waves { Wave }

// The stretch of the day that's drawn.
pub data Span { from: Int, to: Int } where from < to

// Trays of one dish that spend the same time on neighboring shelves, from `shelf` down. `degrees`
// is none in a cabinet.
pub data Block {
  dish: Size,
  from: Int,
  to: Int,
  shelf: Size,
  trays: Size = 1,
  degrees: Int? = none,
}

pub data CourseWave { course: Size, wave: Wave }

// This is either one wave of a course, or all the courses without waves that share a minute.
pub data Serving { minute: Int, names: List<Text>, part: CourseWave? = none }

// A serving's label, which lies beside its line in a `row` that counts up from 0. It may take up to
// `width` percent of the chart. `count` is as in "2/3", or empty for a course without waves.
pub data Flag { minute: Int, name: Text, count: Text, row: Int, width: F64, points_right: Bool }

const margin_minutes = 10

// These are percentages of the chart's width on a small phone, where labels have the least room.
const character_width = 2.7
const label_padding = 7.5
const left_margin = 8.5

// It starts a little before the first tray or course, since an early crew would otherwise squeeze
// the part that matters into a corner.
pub fn span(event: Event, trays: [Tray]) -> Span {
  served = servings(event).map(serving => serving.minute)
  first = (served + trays.map(tray => Int(tray.in_at))).min() else event.ovens_ready()
  last = served.max() else first
  Span { from: first - 2 * margin_minutes, to: last + margin_minutes }
}

// How far across the chart a minute is, from 0 to 100.
pub fn Span.percent(self, minute: Int) -> F64 {
  F64(minute.clamp(@from, @to) - @from) * 100.0 / F64(@to - @from)
}

pub fn Span.ticks(self) -> List<Int> {
  step = [15, 30, 60, 120].first_where(minutes => (@to - @from) / minutes <= 8) else 240

  var ticks = List<Int>()
  for tick in @from.ceil_div(step)..@to.ceil_div(step) { ticks.push(tick * step) }
  ticks
}

pub fn blocks_in(event: Event, trays: [Tray], appliance: Size) -> List<Block> {
  var singles = trays.filter_map(tray => stay_in(event, tray, appliance))
  singles.sort_by(single => (single.from, single.dish, single.shelf))

  var blocks = List<Block>()
  for single in singles {
    if blocks.last() is some(above) and above.is_continued_by(single) {
      blocks[blocks.size - 1].trays += 1
    } else {
      blocks.push(single)
    }
  }

  blocks
}

fn stay_in(event: Event, tray: Tray, appliance: Size) -> Block? {
  dish = tray.dish
  if tray.oven.appliance == appliance {
    return Block {
      dish,
      from: tray.in_at,
      to: tray.out_at,
      shelf: tray.oven.shelf,
      degrees: tray.degrees,
    }
  }

  spot = try tray.cabinet
  if spot.appliance != appliance { return none }
  Block { dish, from: tray.out_at, to: tray.serving_time(event), shelf: spot.shelf }
}

fn Block.is_continued_by(self, next: Block) -> Bool {
  next.dish == @dish and next.from == @from and next.to == @to and next.shelf == @shelf + @trays
}

// The times at which hot food is served, in order, with the courses that are served then.
pub fn servings(event: Event) -> List<Serving> {
  var found = Map<(Int, CourseWave?), List<Text>>()
  for position, course in event.courses {
    dish = event.dishes.first_where(dish => dish.course == position) else continue
    for wave in 0..course.waves {
      part = if course.waves > 1 { some(CourseWave { course: position, wave }) } else { none }
      found.get_or_insert((event.wave_time(dish, wave), part), []).push(event.course_name(position))
    }
  }

  found.map(((minute, part), names) => Serving { minute, names, part }).sorted_by(it => it.minute)
}

// Each label takes the lowest row in which it's clear of the others. A wave's is never below the
// one before it, so that they're read in order.
pub fn flags(event: Event, span: Span) -> List<Flag> {
  var placed = List<Flag>(), row_ends = List<F64>()
  for serving in servings(event) {
    name = serving.names.join(" & ")
    count = serving.part.map(it => "{it.wave + 1}/{event.courses[it.course].waves}") else ""
    at = span.percent(serving.minute)
    (width, points_right) = room_for_label(name.char_count() + count.size, at)
    from = if points_right { at } else { at - width }

    var row = placed.last_where(flag => flag.name == name)?.row else 0
    while row_ends.get(row) is some(end) and end > from { row += 1 }
    if row == row_ends.size { row_ends.push(0.0) }
    row_ends[row] = from + width
    placed.push(Flag { minute: serving.minute, name, count, row, width, points_right })
  }

  placed
}

// A label is on the left of its line, unless it's too long for that and the right has more room.
fn room_for_label(characters: Int, at: F64) -> (F64, Bool) {
  wanted = F64(characters) * character_width + label_padding
  if wanted <= at + left_margin { return (wanted, false) }
  if at < 50.0 { (min(wanted, 100.0 - at), true) } else { (at, false) }
}

// What's on each of an appliance's shelves at this minute.
pub fn shelves_at(event: Event, trays: [Tray], appliance: Size, minute: Int) -> List<Block?> {
  var shelves: List<Block?> = List.filled(event.appliances[appliance].shelves, none)
  for tray in trays {
    stay = stay_in(event, tray, appliance) else continue
    if stay.from <= minute < stay.to { shelves[stay.shelf] = stay }
  }

  shelves
}

pub fn on_counter(event: Event, trays: [Tray], minute: Int) -> List<Tray> {
  trays.filter(tray => tray.cabinet is none and tray.out_at <= minute < tray.serving_time(event))
}

// The first minute at which the most trays are heating or waiting.
pub fn busiest_minute(event: Event, trays: [Tray]) -> Int? {
  trays
    .map(tray => Int(tray.in_at))
    .min_by(
      minute => (-trays.count(tray => tray.in_at <= minute < tray.serving_time(event)), minute)
    )
}
