// The timetable as a chart, with a row for each shelf and a block for each load of trays.
import ../rules/event { Event, Lot }
import ../rules/jam { trays_in, whole_window }
import ../rules/timetable { Tray }
import ./chart { Block, Flag, Span }
import ./colors
import ./words

// `left_out` is empty if everything fits. A line marks `minute`.
pub view Timeline(event: Event, trays: [Tray], left_out: [Lot], minute: Int) {
  live span = chart.span(event, trays)
  live flags = chart.flags(event, @span)

  <div class="scroller" tabindex="0" role="group" aria-label="Timeline of the shelves">
    <div class="timeline" style.--top-row={@flags.map(flag => flag.row).max() else 0}>
      <Backdrop event={event} span={@span} minute={minute}/>
      <Servings flags={@flags} span={@span}/>
      for dish in event.dish_positions() if trays_in(left_out, dish) > 0 {
        <LeftOut
          event={event}
          dish={dish}
          lots={left_out.filter(lot => lot.dish == dish)}
          span={@span}
        />
      }
      for position in event.ovens() + event.cabinets() {
        <Lane event={event} trays={trays} position={position} span={@span}/>
      }
    </div>
  </div>
  <ul class="legend" aria-label="Colors of the dishes">
    for position in event.dish_positions() {
      <li>
        <span class="swatch" style.--hue={colors.hue(position)}></span>{event.dish_name(position)}
      </li>
    }
  </ul>
}

// The clock, and the time before the ovens are ready.
view Backdrop(event: Event, span: Span, minute: Int) {
  <div class="backdrop">
    <div
      class="setup"
      style.width="{span.percent(event.ovens_ready())}%"
      title="Before the ovens are ready"
    ></div>
    for tick in span.ticks() {
      <div class="tick" style.left="{span.percent(tick)}%"><span>{words.clock(tick)}</span></div>
    }
    <div class="playhead screen-only" style.left="{span.percent(minute)}%"></div>
  </div>
}

// A line and a label for each course, or each wave of one.
view Servings(flags: [Flag], span: Span) {
  <div class="backdrop servings">
    for position, flag in flags key position {
      <div
        class="serving"
        class.wave={not flag.count.is_empty()}
        class.points-right={flag.points_right}
        style.left="{span.percent(flag.minute)}%"
        style.--flag-row={flag.row}
        style.--flag-width={flag.width}
      >
        <span title={words.clock(flag.minute)}>
          <b class="course-name">{flag.name}</b>
          if not flag.count.is_empty() { <b>" {flag.count}"</b> }
        </span>
      </div>
    }
  </div>
}

view Lane(event: Event, trays: [Tray], position: Size, span: Span) {
  appliance = event.appliances.get(position) else return

  <div class="lane" role="group" aria-label={appliance.name}>
    <div class="name">
      <strong>{appliance.name}</strong>
      if appliance.rent is not none { <span class="badge primary">"Rented"</span> }
    </div>
    <div class="shelves" style.--shelves={appliance.shelves}>
      for block in chart.blocks_in(event, trays, position) key (block.from, block.shelf) {
        <TrayBlock name={event.dish_name(block.dish)} block={block} span={span}/>
      }
    </div>
  </div>
}

view TrayBlock(name: Str, block: Block, span: Span) {
  state = if block.degrees is some(degrees) { "at {degrees} °C" } else { "kept warm" }
  times = "{words.clock(block.from)} to {words.clock(block.to)}"
  description = "{words.trays(block.trays)} of {name} {state}, {times}"

  <div
    class="block"
    class.holding={block.degrees is none}
    class.single={block.trays == 1}
    role="img"
    aria-label={description}
    data-tip={description}
    style.--hue={colors.hue(block.dish)}
    style.--shelf={block.shelf}
    style.--shelves={block.trays}
    style.left="{span.percent(block.from)}%"
    style.width="{span.percent(block.to) - span.percent(block.from)}%"
  >
    if block.degrees is some(degrees) { <b>"{degrees}° "</b> }
    <span>{name}</span>
  </div>
}

// The block covers all the time in which these trays could have been heated.
view LeftOut(event: Event, dish: Size, lots: [Lot], span: Span) {
  if dish >= event.dishes.size { return }

  name = event.dish_name(dish)
  (from, to) = whole_window(event, lots)

  <div class="lane left-out">
    <div class="name"><strong>"No room"</strong></div>
    <div class="shelves" style.--after="{100.0 - span.percent(to)}%">
      <div class="block single" style.min-width="{span.percent(to) - span.percent(min(from, to))}%">
        <b>"{words.trays(trays_in(lots, dish))} of {name}"</b>
      </div>
    </div>
  </div>
}
