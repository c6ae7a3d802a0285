// A cook who does just what the sheet's words say, and objects to any step that breaks a rule. The
// cook has the order, but not the timetable, and shares no code with `is_sound` or the sheet.
import ../rules/event { Appliance, Dish, Event }

// One line of the sheet: when, what to do, and where.
pub type Line = (Int, Text, Text)

// `dish` is a position on the order's menu. The cook labels a pan with the first and last wave that
// the sheet gives for it, counting from 1.
data Pan { dish: Size, waves: (Int, Int), since: Int }
data Dial { degrees: Int, ready_at: Int }

// `shelves` is keyed by an appliance's name and a shelf's number. A pan's `since` is when it last
// went into an oven or came out of one. `table` has each pan with the shelf that it came from, and
// `left_over` has, for a dish, the pan that's still out with the guests and the portions in it.
// If the order's trays are part-filled, `packed` has those of each dish that are still to go out.
type Cook {
  order: Event,
  now: Int = 0,
  dials: Map<Text, Dial> = Map(),
  warm_from: Map<Text, Int> = Map(),
  shelves: Map<(Text, Int), Pan> = Map(),
  counter: List<Pan> = [],
  table: Map<(Text, Int), Pan> = Map(),
  left_over: Map<Size, (Pan, Int)> = Map(),
  waves_served: Map<Size, Int> = Map(),
  packed: List<Stock> = [],
}

// `short` has the portions in each pan that isn't full, by the wave that it's labelled for.
data Stock { full: Int = 0, short: Map<Int, Int> = Map() }

// For part-filled trays, `packing` has what the packing list says of each dish: how to fill its
// trays, and when the short ones go out.
pub fn follow(order: Event, sheet: [Line], packing: [(Text, Text)] = []) {
  expect sheet[0] == (Int(order.arrival), "Arrive and unload", "")

  expect packing.size == if order.has_part_filled_trays { order.dishes.size } else { 0 }

  var cook = Cook { order, now: order.arrival, packed: packing.map(it => pack(it.0, it.1)) }
  for (minute, task, place) in sheet[1..] {
    expect minute >= cook.now
    cook.now = minute
    cook.carry_out(task, place)
  }

  expect cook.shelves.is_empty() and cook.counter.is_empty() and cook.table.is_empty()
  expect order.dishes.all(
    dish => cook.waves_served.get(dish.course) == order.courses[dish.course].waves
  )

  if order.has_part_filled_trays {
    expect cook.left_over.is_empty() and cook.packed.all(stock => stock == Stock {})
  }
}

// Reads "3 full trays and 2 trays of 3", and "The trays of 3 go out at waves 2 and 3."
fn pack(filling: Str, timing: Str) -> Stock {
  var stock = Stock {}
  for part in items(filling) {
    (trays, some(portions)) = part.cut_text(" of ") else {
      expect part.contains(" full tray") and number(part) > 0
      stock.full += number(part)
      continue
    }

    said = timing.split_text(".").list().first_where(it => it.contains(" of {portions} go"))
    waves = items(halves((said else " at wave 1").replace("waves", "wave"), " at wave ").1)
    expect waves.size == number(trays)
    for wave in waves { stock.short[number(wave)] = number(portions) }
  }

  stock
}

fn items(list: Str) -> List<Text> {
  list.replace(", and ", ", ").replace(" and ", ", ").split_text(", ").list().map(it => "{it}")
}

// The portions in each of the pans that go out at a wave. Nothing says which shelf a short pan is
// on, so the cook happens on it first.
fn Cook.unpack(edit self, dish: Size, wave: Int, pans: Size) -> List<Int> {
  var portions = List.filled(pans, Int(@order.dishes[dish].recipe.portions_per_tray))
  if not @order.has_part_filled_trays { return portions }

  @packed[dish].full -= pans
  if @packed[dish].short.swap_remove(wave) is some(short) {
    expect pans > 0 and 0 < short < portions[0]
    portions[0] = short
    @packed[dish].full += 1
  }

  portions
}

fn Cook.carry_out(edit self, task: Str, place: Str) {
  allowances = copy @order.allowances
  if task.strip_prefix("Preheat to ") is some(setting) {
    expect not @dials.has(place)
    @set_dial(place, number(setting), allowances.setup)
  } else if task.strip_prefix("Turn to ") is some(setting) {
    expect @dials.has(place)
    @set_dial(place, number(setting), allowances.changeover)
  } else if task == "Switch on" {
    expect @appliance(place).kind is :cabinet
    @warm_from[place] = @now + allowances.setup
  } else if task.strip_prefix("Heat ") is some(rest) {
    (load, setting) = halves(rest, " at ")
    @heat(load, number(setting), place)
  } else if task.strip_prefix("Take out ") is some(load) {
    (from, to) = halves(place, " → ")
    @take_out(load, from, to)
  } else {
    courses = task.strip_prefix("Serve ") else panic("the cook can't read “{task}”")
    if courses.cut_text(", wave ") is (course, some(count)) {
      @serve_wave(@course(course), count, place)
    } else {
      for course in courses.split_text(" & ") { @serve(course) }
    }
  }
}

fn Cook.set_dial(edit self, oven: Str, degrees: Int, minutes_to_reach: Int) {
  expect @appliance(oven).kind is :oven(hottest) and degrees <= hottest
  expect not @shelves.any((shelf, _) => shelf.0 == oven)
  @dials[oven] = Dial { degrees, ready_at: @now + minutes_to_reach }
}

fn Cook.heat(edit self, load: Str, degrees: Int, place: Str) {
  (count, dish, waves) = @contents(load)
  (oven, numbers) = shelf_numbers(place)
  recipe = @order.dishes[dish].recipe
  expect @dials.get(oven) is some(dial) and dial.degrees == degrees and dial.ready_at <= @now
  expect recipe.coolest <= degrees <= recipe.hottest
  @put(oven, numbers, List.filled(count, Pan { dish, waves, since: @now }))
}

fn Cook.take_out(edit self, load: Str, from: Str, to: Str) {
  (count, dish, waves) = @contents(load)
  (oven, numbers) = shelf_numbers(from)
  heated = Pan { dish, waves, since: @now - @order.dishes[dish].recipe.heating_minutes }
  expect @appliance(oven).kind is :oven(_) and numbers.size == count
  for shelf in numbers { expect @shelves.swap_remove((oven, shelf)) == heated }

  pans = List.filled(count, Pan { dish, waves, since: @now })
  match to {
    "the table" => for shelf in numbers {
      expect not @table.has((oven, shelf))
      @table[(oven, shelf)] = pans[0]
    }
    "the counter, covered" => @counter += pans
    else => {
      (cabinet, free) = shelf_numbers(to)
      expect @warm_from.get(cabinet) is some(minute) and minute <= @now
      @put(cabinet, free, pans)
    }
  }
}

// Each pan needs a shelf that's really there, and empty.
fn Cook.put(edit self, appliance: Str, numbers: [Int], pans: [Pan]) {
  expect numbers.size == pans.size
  for position, shelf in numbers {
    expect 1 <= shelf <= @appliance(appliance).shelves
    expect @shelves.get((appliance, shelf)) is none
    @shelves[(appliance, shelf)] = pans[position]
  }
}

// Returns which wave of the course is due now.
fn Cook.start_wave(edit self, course: Size) -> Int {
  (ordered, earlier) = (copy @order.courses[course], @waves_served.get(course) else 0)
  expect @now % (24 * 60) == (ordered.time + earlier * ordered.gap) % (24 * 60)
  @waves_served[course] = earlier + 1
  earlier + 1
}

fn Cook.serve(edit self, name: Str) {
  course = @course(name)
  expect @order.courses[course].waves == 1 and @start_wave(course) == 1

  for position, dish in copy @order.dishes {
    if dish.course != course { continue }
    pans = @gather(position)
    expect pans.all(pan => @now - pan.since <= dish.recipe.hold_limit)

    // There's enough for everyone, and wouldn't be with a tray fewer. This counts in hundredths.
    wanted = dish.quantity * (if dish.unit is :percent { @order.guests } else { 100 })
    in_a_tray = dish.recipe.portions_per_tray * 100
    expect (pans.size - 1) * in_a_tray < wanted <= pans.size * in_a_tray

    served = @unpack(position, 1, pans.size).sum() * 100
    if @order.has_part_filled_trays { expect served - 100 < wanted <= served }
  }
}

// Collects a dish from the table, the counter and the cabinets.
fn Cook.gather(edit self, dish: Size) -> List<Pan> {
  var pans = @table.values().filter(pan => pan.dish == dish)
  expect pans.all(pan => pan.since == @now)
  pans += @counter.filter(pan => pan.dish == dish)
  expect pans.all(pan => @now - pan.since <= @order.allowances.counter)
  @table.retain((_, pan) => pan.dish != dish)
  @counter.retain(pan => pan.dish != dish)

  for shelf, pan in copy @shelves {
    if pan.dish != dish or not @warm_from.has(shelf.0) { continue }
    pans.push(pan)
    _ = @shelves.swap_remove(shelf)
  }

  pans
}

// The step has to speak of each of the course's dishes, in the menu's order.
fn Cook.serve_wave(edit self, course: Size, count: Str, place: Str) {
  wave = @start_wave(course)
  expect count == "{wave} of {@order.courses[course].waves}"

  var said = List<(Text, List<Text>)>()
  for sentence in "{place.replace("\n", " ")} ".split_text(". ") {
    if sentence.starts_with("First") or sentence.starts_with("Clear") {
      said[said.size - 1].1.push(sentence)
    } else if sentence.contains(" tray") {
      said.push((sentence, []))
    } else if not sentence.is_empty() {
      // That period was part of a name.
      said[said.size - 1].0 += ". {sentence}"
    }
  }

  dishes = @order.dish_positions().filter(dish => @order.dishes[dish].course == course)
  expect said.size == dishes.size
  for position, (line, notes) in said {
    dish = dishes[position]
    fetched = @fetch(dish, wave, line)
    portions = @unpack(dish, wave, fetched.size)
    var pans = List.filled_by(fetched.size, turn => (fetched[turn], portions[turn]))
    if @left_over.swap_remove(dish) is some(old_pan)
        and not notes.any(it => it.starts_with("Clear")) {
      expect not @order.dishes[dish].has_fresh_trays

      // Unless told otherwise, the cook reaches for the new pans.
      pans.insert(if notes.any(it => it.starts_with("First")) { 0 } else { pans.size }, old_pan)
    }

    @feed(dish, wave, pans)
  }
}

// Returns the pans in the worst order that the line allows, which leaves the stalest for later.
fn Cook.fetch(edit self, dish: Size, wave: Int, line: Str) -> List<Pan> {
  (trays, rest) = halves(line, " of ")
  (label, places) = with_counts(trays, rest).cut_text(": ")

  var pans = List<Pan>(), last = List<Pan>()
  for place in (places else "").split_text("; ") {
    if place.is_empty() { continue }
    (from, note) = place.cut_text(", to use last")
    taken = @take_from(from, dish, (wave, last_wave(note else "") else wave))
    if note is none { pans += taken } else { last += taken }
  }

  expect @dish(label) == dish
  expect pans.size + last.size == if trays == "No new tray" { 0 } else { number(trays) }
  pans.sorted_by(pan => -pan.since) + last
}

// A line with one place doesn't repeat its count, so "Pie from Cabinet" means "Pie: 2 from
// Cabinet".
fn with_counts(trays: Str, rest: Str) -> Text {
  if rest.contains(": ") or trays == "No new tray" { return rest }
  how = if rest.contains(" straight from ") { " straight from " } else { " from " }
  rest.replace(how, ": {number(trays)}{how}")
}

// Reads "2 from the counter", "1 from Cabinet, shelf 3" or "1 straight from Oven, shelf 1".
fn Cook.take_from(edit self, from: Str, dish: Size, waves: (Int, Int)) -> List<Pan> {
  (how, place) = halves(from, " from ")

  var pans = List<Pan>()
  if place == "the counter" {
    pans = @counter.filter(pan => pan.dish == dish and pan.waves == waves)
    @counter.retain(pan => pan.dish != dish or pan.waves != waves)
    expect pans.all(pan => @now - pan.since <= @order.allowances.counter)
  } else {
    (appliance, numbers) = shelf_numbers(place)
    is_straight = how.ends_with("straight")
    expect @appliance(appliance).is_oven() == is_straight
    edit holder = if is_straight { @table } else { @shelves }
    for shelf in numbers {
      pans.push(holder.swap_remove((appliance, shelf)) else panic("{from}: it's empty"))
    }

    expect pans.all(
      pan => pan.dish == dish and pan.waves == waves and (pan.since == @now or not is_straight)
    )
  }

  expect pans.size == number(how)
  pans
}

// Serves the wave's share a portion at a time. Every pan that went out has to be needed.
fn Cook.feed(edit self, position: Size, wave: Int, take pans: List<(Pan, Int)>) {
  dish = copy @order.dishes[position]
  var turn = 0
  for portion in 0..dish.portions(@order.guests) {
    if portion % @order.courses[dish.course].waves + 1 != wave { continue }
    expect turn < pans.size
    expect @now - pans[turn].0.since <= dish.recipe.hold_limit and wave <= pans[turn].0.waves.1
    pans[turn].1 -= 1
    if pans[turn].1 == 0 { turn += 1 }
  }

  expect pans.size - turn <= 1 and pans.all(((_, left)) => left < dish.recipe.portions_per_tray)
  expect turn == pans.size or not (@order.has_part_filled_trays and dish.has_fresh_trays)
  if pans.get(turn) is some(pan) { @left_over[position] = pan }
}

// Reads " (also feeds wave 2)" or " (also feeds waves 2–4)".
fn last_wave(note: Str) -> Int? {
  _ = try note.strip_prefix(" (also feeds ")
  note.replace("–", " ").replace(")", "").cut_last(' ').1?.to_int()
}

// Names get called across a kitchen, so capitals don't tell two things apart.
fn sounds_like(a: Str, b: Str) -> Bool { a.lower_ascii() == b.lower_ascii() }

fn Cook.appliance(self, name: Str) -> Appliance {
  matches = @order.appliances.filter(it => sounds_like(it.name, name))
  [only] = matches else panic("“{name}” fits {matches.size} appliances")
  only
}

// "Pie" is the first of that name on the order, and "Pie (2)" is the second.
fn position_of(label: Str, names: [Text]) -> Size {
  (name, rest) = label.cut_text(" (")
  var to_go = if rest is some(digits) { number(digits.replace(")", "")) } else { 1 }
  for position, other in names {
    if sounds_like(other, name) { to_go -= 1 }
    if to_go == 0 { return position }
  }

  panic("“{label}” isn't on the order")
}

fn Cook.course(self, label: Str) -> Size { position_of(label, @order.courses.map(it => it.name)) }

fn Cook.dish(self, label: Str) -> Size {
  position_of(label, @order.dishes.map(it => "{it.recipe.name}"))
}

// Reads "2 trays of Roast". If two courses have that dish, it has to go on "for Mains", and if it's
// in waves, "for wave 2" or "for Mains, wave 2".
fn Cook.contents(self, load: Str) -> (Size, Size, (Int, Int)) {
  (trays, rest) = halves(load, " of ")
  (named, wave) = rest.replace(" for wave ", ", wave ").cut_text(", wave ")
  (label, course) = named.cut_text(" for ")
  position = @dish(label)
  dish = @order.dishes[position]
  if course is some(name) {
    expect @course(name) == dish.course
  } else {
    namesakes = @order.dishes.filter(it => sounds_like(it.recipe.name, dish.recipe.name))
    expect namesakes.all(it => it.course == dish.course)
  }

  expect (wave is none) == (@order.courses[dish.course].waves == 1)
  digits = wave else "1"
  (number(trays), position, (number(digits), last_wave(digits[1..]) else number(digits)))
}

// Reads "Oven, shelf 1", "Oven, shelves 1–3" or "Oven, shelves 1, 3, 4".
fn shelf_numbers(place: Str) -> (Text, List<Int>) {
  (appliance, listed) = halves(place.replace(", shelves ", ", shelf "), ", shelf ")

  var numbers = List<Int>()
  for part in listed.split_text(", ") {
    (first, last) = part.cut_text("–")
    for shelf in number(first)..=number(last else first) { numbers.push(shelf) }
  }

  (appliance, numbers)
}

fn halves(text: Str, between: Str) -> (Text, Text) {
  (before, some(after)) = text.cut_text(between) else panic("the cook can't read “{text}”")
  (before, after)
}

fn number(text: Str) -> Int {
  text.cut(' ').0.to_int() else panic("“{text}” isn't a number")
}
