// Turns a timetable into what the crew has to do, in order.
import fields
import ../rules/event { Event }
import ../rules/names { are_alike }
import ../rules/timetable { Spot, Tray }
import ../rules/waves { Feeding, Wave }
import ./chart { Serving }
import ./words

// Steps at the same minute come in this order, so that a cabinet is on before it's used, and a
// shelf is emptied before it's filled.
pub type Act = arrive | switch_on | take_out | serve | keep_warm | set | put_in

pub data Step { minute: Int, act: Act, task: Text, place: Text = "", dish: Size? = none }
pub Step is fields.Fields

pub fn steps(event: Event, trays: [Tray]) -> List<Step> {
  var all: List<Step> = [Step { minute: event.arrival, act: :arrive, task: "Arrive and unload" }]
  for oven in event.ovens() { all += settings(event, trays, oven) }
  for cabinet in event.cabinets() {
    if switching_on(event, trays, cabinet) is some(step) { all.push(step) }
  }

  for load in grouped(trays, _ => none) { all.push(putting_in(event, load)) }
  for load in grouped(trays, tray => tray.cabinet?.appliance) { all.push(taking_out(event, load)) }
  for serving in chart.servings(event) { all.push(serving_step(event, trays, serving)) }
  all.sorted_by(step => (step.minute, Int(step.act)))
}

// Gathers the trays of a dish that share an oven, a time and their waves, and are alike in
// `destination`.
fn grouped(trays: [Tray], destination: fn(Tray) -> Size?) -> List<List<Tray>> {
  claim result.sum(load => load.size) == trays.size
  claim every load in result {
    is_one_load(load) and every tray in load { destination(tray) == destination(load[0]) }
  }

  var groups = Map<(Size, Feeding, Size, Int, Size?), List<Tray>>()
  for tray in trays {
    invariant every key, load in groups {
      load.size > 0 and every it in load {
        (it.dish, it.feeds, it.oven.appliance, it.in_at, destination(it)) == key
      }
    }

    groups.get_or_insert(
      (tray.dish, tray.feeds, tray.oven.appliance, tray.in_at, destination(tray)),
      [],
    ).push(tray)
  }

  groups.values()
}

spec fn is_one_load(load: [Tray]) -> Bool {
  load.size > 0 and every tray in load {
    tray.dish == load[0].dish
      and tray.feeds == load[0].feeds
      and tray.oven.appliance == load[0].oven.appliance
      and tray.in_at == load[0].in_at
  }
}

// An oven is preheated before its first load, and its dial is turned as soon as it's empty.
fn settings(event: Event, trays: [Tray], oven: Size) -> List<Step> {
  in_turn = trays.filter(tray => tray.oven.appliance == oven).sorted_by(tray => tray.in_at)
  first = in_turn.first() else return []
  place = event.appliances[oven].name
  minute = first.in_at - event.allowances.setup

  var found: List<Step> = [Step { minute, act: :set, task: "Preheat to {first.degrees} °C", place }]
  var degrees = first.degrees, empty_at = first.out_at
  for tray in in_turn {
    if tray.degrees != degrees {
      found.push(Step { minute: empty_at, act: :set, task: "Turn to {tray.degrees} °C", place })
    }

    (degrees, empty_at) = (tray.degrees, max(empty_at, tray.out_at))
  }

  found
}

fn switching_on(event: Event, trays: [Tray], cabinet: Size) -> Step? {
  first = try chart.blocks_in(event, trays, cabinet).first()
  place = event.appliances[cabinet].name
  Step { minute: first.from - event.allowances.setup, act: :switch_on, task: "Switch on", place }
}

// A step is worded from its first tray, so it has to be true of the others too.
fn putting_in(event: Event, load: [Tray]) -> Step {
  proved require is_one_load(load)

  tray = load[0]
  Step {
    minute: tray.in_at,
    act: :put_in,
    task: "Heat {contents(event, load)} at {tray.degrees} °C",
    place: shelves(event, load.map(it => it.oven)),
    dish: tray.dish,
  }
}

fn taking_out(event: Event, load: [Tray]) -> Step {
  proved require is_one_load(load)
  proved require every it in load { it.cabinet?.appliance == load[0].cabinet?.appliance }

  tray = load[0]
  in_cabinet = load.filter_map(it => it.cabinet)
  destination = if not in_cabinet.is_empty() {
    shelves(event, in_cabinet)
  } else if tray.out_at < tray.serving_time(event) {
    "the counter, covered"
  } else {
    "the table"
  }

  Step {
    minute: tray.out_at,
    act: if in_cabinet.is_empty() { :take_out } else { :keep_warm },
    task: "Take out {contents(event, load)}",
    place: "{shelves(event, load.map(it => it.oven))} → {destination}",
    dish: tray.dish,
  }
}

// If two courses or waves have the same dish, serving the wrong trays first could hold the others
// too long.
fn contents(event: Event, load: [Tray]) -> Text {
  dish = event.dishes[load[0].dish]
  what = "{words.trays(load.size)} of {event.dish_name(load[0].dish)}"
  is_repeated =
    event.dishes.any(it => are_alike(it.recipe.name, dish.recipe.name) and it.course != dish.course)

  var purposes = List<Text>()
  if is_repeated { purposes.push(event.course_name(dish.course)) }
  if event.courses[dish.course].waves > 1 {
    purposes.push("wave {load[0].feeds.first + 1}{also_feeds(load[0].feeds)}")
  }

  if purposes.is_empty() { what } else { "{what} for {purposes.join(", ")}" }
}

fn also_feeds(feeds: Feeding) -> Text {
  match feeds.last - feeds.first {
    0 => ""
    1 => " (also feeds wave {feeds.last + 1})"
    else => " (also feeds waves {feeds.first + 2}–{feeds.last + 1})"
  }
}

// A wave's step has a line for each dish.
fn serving_step(event: Event, trays: [Tray], serving: Serving) -> Step {
  step = Step { minute: serving.minute, act: :serve, task: "Serve {serving.names.join(" & ")}" }
  part = serving.part else return step
  lines = event.dish_positions()
    .filter(dish => event.dishes[dish].course == part.course)
    .map(dish => serving_line(event, dish, trays.filter(tray => tray.dish == dish), part.wave))

  task = "{step.task}, wave {part.wave + 1} of {event.courses[part.course].waves}"
  Step { ..step, task, place: lines.join("\n") }
}

// `trays` is all of the dish's. Only one of them is fresh enough to be left for the next wave, and
// the one that was left for this wave may not last any longer, so the line says which goes when.
fn serving_line(event: Event, dish: Size, trays: [Tray], wave: Wave) -> Text {
  new = trays.filter(tray => tray.feeds.first == wave)
  var places = sources(event, new.filter(tray => tray.feeds.last == wave))
  for shared in new.filter(tray => tray.feeds.last > wave) {
    for (count, place) in sources(event, [shared]) {
      places.push((count, "{place}, to use last{also_feeds(shared.feeds)}"))
    }
  }

  name = event.dish_name(dish)
  line = match places {
    [] => "No new tray of {name}."
    [(count, place)] => "{words.trays(count)} of {name} {place}."
    else => {
      parts = places.map(((count, place)) => "{count} {place}")
      "{words.trays(new.size)} of {name}: {parts.join("; ")}."
    }
  }

  if trays.any(tray => tray.feeds.first < wave <= tray.feeds.last) {
    "{line} First use the one that’s already out."
  } else if wave > 0 and event.dishes[dish].has_fresh_trays {
    "{line} Clear away any that’s left from the last wave."
  } else {
    line
  }
}

// Where these trays are as they go out, and how many are in each place.
fn sources(event: Event, trays: [Tray]) -> List<(Size, Text)> {
  var found = List<(Size, Text)>()
  for cabinet in event.cabinets() {
    spots = trays.filter_map(tray => tray.cabinet).filter(spot => spot.appliance == cabinet)
    if not spots.is_empty() { found.push((spots.size, "from {shelves(event, spots)}")) }
  }

  others = trays.filter(tray => tray.cabinet is none)
  just_out = others.filter(tray => tray.out_at == tray.serving_time(event))
  if others.size > just_out.size {
    found.push((others.size - just_out.size, "from the counter"))
  }

  for oven in event.ovens() {
    spots = just_out.map(tray => tray.oven).filter(spot => spot.appliance == oven)
    if not spots.is_empty() {
      found.push((spots.size, "straight from {shelves(event, spots)}"))
    }
  }

  found
}

// Names some shelves of one appliance, as in "Range oven, shelves 1–3".
fn shelves(event: Event, spots: [Spot]) -> Text {
  proved require every spot in spots { spot.appliance == spots[0].appliance }

  name = event.appliances[spots[0].appliance].name
  numbers = spots.map(spot => Int(spot.shelf) + 1).sorted()
  (first, last) = (numbers[0], numbers[numbers.size - 1])

  if numbers.size == 1 { return "{name}, shelf {first}" }
  if last - first + 1 == numbers.size { return "{name}, shelves {first}–{last}" }
  "{name}, shelves {numbers.map(number => "{number}").join(", ")}"
}
