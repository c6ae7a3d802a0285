// The timeline, and under it a picture of the ovens and cabinets at any minute of it.
import icons { Icon }
import ../rules/event { Event, Lot }
import ../rules/timetable { Tray }
import ./chart
import ./colors
import ./timeline { Timeline }
import ./words

const playback_minute = 90ms

pub view KitchenView(event: Event, trays: [Tray], left_out: [Lot] = []) {
  // Until someone picks a minute, the picture follows the busiest one.
  var picked: Int? = none
  var is_playing = false

  live span = chart.span(event, trays)
  live busiest = chart.busiest_minute(event, trays) else @span.from
  live minute = (@picked else @busiest).clamp(@span.from, @span.to)

  task play {
    run while @is_playing

    // Play resumes from a pause, and otherwise shows the whole evening.
    if @picked is none or @minute == @span.to { @picked = @span.from }
    while @minute < @span.to {
      await sleep(playback_minute)
      @picked = @minute + 1
    }

    @is_playing = false
  }

  <section class="panel">
    <Timeline event={event} trays={trays} left_out={left_out} minute={@minute}/>
  </section>
  <section class="panel screen-only">
    <header>
      <h2>"The kitchen at "<span class="now">{words.clock(@minute)}</span></h2>
      <div class="controls">
        <input
          type="range"
          aria-label="Time of day"
          aria-valuetext={words.clock(@minute)}
          min={@span.from}
          max={@span.to}
          value={@minute}
          on.input={(@picked, @is_playing) = (value, false)}
        />
        <button on.click={@is_playing = not @is_playing}>
          if @is_playing {
            <Icon name={icons.pause}/>"Pause"
          } else {
            <Icon name={icons.play}/>"Play"
          }
        </button>
      </div>
    </header>
    <div class="room">
      for position in event.ovens() + event.cabinets() {
        <Inside event={event} trays={trays} position={position} minute={@minute}/>
      }
      <Counter event={event} waiting={chart.on_counter(event, trays, @minute)}/>
    </div>
  </section>
}

view Inside(event: Event, trays: [Tray], position: Size, minute: Int) {
  appliance = event.appliances.get(position) else return
  shelves = chart.shelves_at(event, trays, position, minute)
  inside = shelves.filter_map(shelf => shelf)

  <figure class="unit" class.cabinet={not appliance.is_oven()} class.hot={not inside.is_empty()}>
    <div class="case">
      <div class="fascia">
        <span class="readout">
          match inside.first() {
            none => "Empty"
            some(first) => if first.degrees is some(degrees) { "{degrees} °C" } else { "Warm" }
          }
        </span>
        <span class="knobs"></span>
      </div>
      <ol class="window">
        for number, shelf in shelves key number {
          <li>
            if shelf is some(stay) {
              <TrayOf event={event} dish={stay.dish} minutes_left={stay.to - minute}/>
            }
          </li>
        }
      </ol>
    </div>
    <figcaption>
      "{appliance.name} "<span class="muted">"{inside.size}/{appliance.shelves}"</span>
    </figcaption>
  </figure>
}

view TrayOf(event: Event, dish: Size, minutes_left: Int? = none) {
  <span class="tray" style.--hue={colors.hue(dish)}>
    <span>{event.dish_name(dish)}</span>
    if minutes_left is some(left) { <small>"{left} min"</small> }
  </span>
}

view Counter(event: Event, waiting: [Tray]) {
  if waiting.is_empty() { return }

  <figure class="unit counter">
    <div class="pile">
      for position, tray in waiting key position { <TrayOf event={event} dish={tray.dish}/> }
    </div>
    <figcaption>"On the counter"</figcaption>
  </figure>
}
