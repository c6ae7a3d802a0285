// A cook who does just what the sheet's words say, and objects to any step that breaks a rule. The
// cook has the order, but not the timetable, and shares no code with `is_sound` or the sheet.
import ../rules/event { Appliance, Dish, Event }

// One line of the sheet: when, what to do, and where.
pub type Line = (Int, Text, Text)

// `dish` is a position on the order's menu.
data Pan { dish: Size, since: Int }
data Dial { degrees: Int, ready_at: Int }

// `shelves` is keyed by an appliance's name and a shelf's number. A pan's `since` is when it last
// went into an oven or came out of one.
type Cook {
  order: Event,
  now: Int = 0,
  dials: Map<Text, Dial> = Map(),
  warm_from: Map<Text, Int> = Map(),
  shelves: Map<(Text, Int), Pan> = Map(),
  counter: List<Pan> = [],
  table: List<Pan> = [],
  courses_served: List<Size> = [],
}

pub fn follow(order: Event, sheet: [Line]) {
  expect sheet[0] == (Int(order.arrival), "Arrive and unload", "")

  var cook = Cook { order, now: order.arrival }
  for (minute, task, place) in sheet[1..] {
    expect minute >= cook.now
    cook.now = minute
    cook.carry_out(task, place)
  }

  expect cook.shelves.is_empty() and cook.counter.is_empty() and cook.table.is_empty()
  expect order.dishes.all(dish => cook.courses_served.has(dish.course))
}

fn Cook.carry_out(edit self, task: Str, place: Str) {
  allowances = copy @order.allowances
  if task.strip_prefix("Preheat to ") is some(setting) {
    expect not @dials.has(place)
    @set_dial(place, number(setting), allowances.setup)
  } else if task.strip_prefix("Turn to ") is some(setting) {
    expect @dials.has(place)
    @set_dial(place, number(setting), allowances.changeover)
  } else if task == "Switch on" {
    expect @appliance(place).kind is :cabinet
    @warm_from[place] = @now + allowances.setup
  } else if task.strip_prefix("Heat ") is some(rest) {
    (load, setting) = halves(rest, " at ")
    @heat(load, number(setting), place)
  } else if task.strip_prefix("Take out ") is some(load) {
    (from, to) = halves(place, " → ")
    @take_out(load, from, to)
  } else {
    courses = task.strip_prefix("Serve ") else panic("the cook can't read “{task}”")
    for course in courses.split_text(" & ") { @serve(course) }
  }
}

fn Cook.set_dial(edit self, oven: Str, degrees: Int, minutes_to_reach: Int) {
  expect @appliance(oven).kind is :oven(hottest) and degrees <= hottest
  expect not @shelves.any((shelf, _) => shelf.0 == oven)
  @dials[oven] = Dial { degrees, ready_at: @now + minutes_to_reach }
}

fn Cook.heat(edit self, load: Str, degrees: Int, place: Str) {
  (count, dish) = @contents(load)
  (oven, numbers) = shelf_numbers(place)
  recipe = @order.dishes[dish].recipe
  expect @dials.get(oven) is some(dial) and dial.degrees == degrees and dial.ready_at <= @now
  expect recipe.coolest <= degrees <= recipe.hottest
  @put(oven, numbers, List.filled(count, Pan { dish, since: @now }))
}

fn Cook.take_out(edit self, load: Str, from: Str, to: Str) {
  (count, dish) = @contents(load)
  (oven, numbers) = shelf_numbers(from)
  heated = Pan { dish, since: @now - @order.dishes[dish].recipe.heating_minutes }
  expect @appliance(oven).kind is :oven(_) and numbers.size == count
  for shelf in numbers { expect @shelves.swap_remove((oven, shelf)) == heated }

  pans = List.filled(count, Pan { dish, since: @now })
  match to {
    "the table" => @table += pans
    "the counter, covered" => @counter += pans
    else => {
      (cabinet, free) = shelf_numbers(to)
      expect @warm_from.get(cabinet) is some(minute) and minute <= @now
      @put(cabinet, free, pans)
    }
  }
}

// Each pan needs a shelf that's really there, and empty.
fn Cook.put(edit self, appliance: Str, numbers: [Int], pans: [Pan]) {
  expect numbers.size == pans.size
  for position, shelf in numbers {
    expect 1 <= shelf <= @appliance(appliance).shelves
    expect @shelves.get((appliance, shelf)) is none
    @shelves[(appliance, shelf)] = pans[position]
  }
}

fn Cook.serve(edit self, name: Str) {
  course = @course(name)
  expect @now % (24 * 60) == @order.courses[course].time and not @courses_served.has(course)
  @courses_served.push(course)

  for position, dish in copy @order.dishes {
    if dish.course != course { continue }
    pans = @gather(position)
    expect pans.all(pan => @now - pan.since <= dish.recipe.hold_limit)

    // There's enough for everyone, and wouldn't be with a tray fewer. This counts in hundredths.
    wanted = dish.quantity * (if dish.unit is :percent { @order.guests } else { 100 })
    in_a_tray = dish.recipe.portions_per_tray * 100
    expect (pans.size - 1) * in_a_tray < wanted <= pans.size * in_a_tray
  }
}

// Collects a dish from the table, the counter and the cabinets.
fn Cook.gather(edit self, dish: Size) -> List<Pan> {
  var pans = @table.filter(pan => pan.dish == dish)
  expect pans.all(pan => pan.since == @now)
  pans += @counter.filter(pan => pan.dish == dish)
  expect pans.all(pan => @now - pan.since <= @order.allowances.counter)
  @table.retain(pan => pan.dish != dish)
  @counter.retain(pan => pan.dish != dish)

  for shelf, pan in copy @shelves {
    if pan.dish != dish or not @warm_from.has(shelf.0) { continue }
    pans.push(pan)
    _ = @shelves.swap_remove(shelf)
  }

  pans
}

// Names get called across a kitchen, so capitals don't tell two things apart.
fn sounds_like(a: Str, b: Str) -> Bool { a.lower_ascii() == b.lower_ascii() }

fn Cook.appliance(self, name: Str) -> Appliance {
  matches = @order.appliances.filter(it => sounds_like(it.name, name))
  [only] = matches else panic("“{name}” fits {matches.size} appliances")
  only
}

// "Pie" is the first of that name on the order, and "Pie (2)" is the second.
fn position_of(label: Str, names: [Text]) -> Size {
  (name, rest) = label.cut_text(" (")
  var to_go = if rest is some(digits) { number(digits.replace(")", "")) } else { 1 }
  for position, other in names {
    if sounds_like(other, name) { to_go -= 1 }
    if to_go == 0 { return position }
  }

  panic("“{label}” isn't on the order")
}

fn Cook.course(self, label: Str) -> Size { position_of(label, @order.courses.map(it => it.name)) }

// Reads "2 trays of Roast". If two courses have that dish, it has to go on "for Mains".
fn Cook.contents(self, load: Str) -> (Size, Size) {
  (trays, rest) = halves(load, " of ")
  (label, course) = rest.cut_text(" for ")
  position = position_of(label, @order.dishes.map(it => "{it.recipe.name}"))
  dish = @order.dishes[position]
  if course is some(named) {
    expect @course(named) == dish.course
  } else {
    namesakes = @order.dishes.filter(it => sounds_like(it.recipe.name, dish.recipe.name))
    expect namesakes.all(it => it.course == dish.course)
  }

  (number(trays), position)
}

// Reads "Oven, shelf 1", "Oven, shelves 1–3" or "Oven, shelves 1, 3, 4".
fn shelf_numbers(place: Str) -> (Text, List<Int>) {
  (appliance, listed) = halves(place.replace(", shelves ", ", shelf "), ", shelf ")

  var numbers = List<Int>()
  for part in listed.split_text(", ") {
    (first, last) = part.cut_text("–")
    for shelf in number(first)..=number(last else first) { numbers.push(shelf) }
  }

  (appliance, numbers)
}

fn halves(text: Str, between: Str) -> (Text, Text) {
  (before, some(after)) = text.cut_text(between) else panic("the cook can't read “{text}”")
  (before, after)
}

fn number(text: Str) -> Int {
  text.cut(' ').0.to_int() else panic("“{text}” isn't a number")
}
