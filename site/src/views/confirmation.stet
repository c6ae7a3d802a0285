// What a confirmed order gives the crew: what to rent, what to pack and when to heat it.
import extra/data_table
import ../rules/event { Event }
import ../rules/packing
import ../rules/renting
import ../rules/timetable { Tray }
import ../rules/waves { Sharing }
import ./colors
import ./packing_words
import ./run_sheet
import ./words

pub view Confirmation(event: Event, trays: [Tray]) {
  <div class="lists">
    <PackingList event={event} trays={trays}/>
    <RentalList event={event}/>
  </div>
  <HeatingTimetable event={event} trays={trays}/>
}

view PackingList(event: Event, trays: [Tray]) {
  saved = packing.portions_saved(event)

  <section class="panel packing">
    <header><h2>"To pack"</h2><strong class="total">{words.trays(trays.size)}</strong></header>
    <ul>
      for position, dish in event.dishes key position {
        count = trays.count(tray => tray.dish == position)
        <li>
          <span class="swatch" style.--hue={colors.hue(position)}></span>
          <span class="item">
            "{event.dish_name(position)} "
            <Contents sharing={event.sharing(dish)} is_part_filled={event.has_part_filled_trays}/>
          </span>
          <span>{words.trays(count)}</span>
        </li>
      }
    </ul>
    if saved > 0 {
      <p>"Part-filling saves {saved.with_noun("portion", "portions")}."</p>
    }
  </section>
}

view Contents(sharing: Sharing, is_part_filled: Bool) {
  portions = sharing.portions.with_noun("portion", "portions")

  if is_part_filled {
    packed = packing.part_filled(sharing)
    <small class="muted filling">"{portions}, in {packing_words.filling(packed)} "</small>
    if sharing.waves > 1 and not packed.part_trays.is_empty() {
      <small class="filling">{packing_words.timing(packed)}</small>
    }
  } else {
    <small class="muted">"{portions}, {packing.spare(sharing)} spare"</small>
  }
}

view RentalList(event: Event) {
  rented = event.appliances.filter(appliance => appliance.rent is not none)

  <section class="panel renting">
    <header>
      <h2>"To rent"</h2><strong class="total">{words.money(renting.price(rented))}</strong>
    </header>
    if rented.is_empty() {
      <p class="muted">"Nothing. The venue’s own kitchen is enough."</p>
    } else {
      <ul>
        for position, item in rented key position {
          <li>
            <span class="item">
              "{item.name} "<small class="muted">{words.capacity(item)}</small>
            </span>
            <span>{words.money(item.rent else 0)}</span>
          </li>
        }
      </ul>
    }
  </section>
}

const step_columns = [
  data_table.column("time", "Time", width: 84, has_data: false),
  data_table.column("task", "Do", sortable: false, cell_class: "wrap"),
  data_table.column("place", "Where", sortable: false, cell_class: "wrap"),
]

// The crew needs every row, on the screen and on paper.
const one_page = data_table.Query { page_size: 100_000 }

view HeatingTimetable(event: Event, trays: [Tray]) {
  live steps = run_sheet.steps(event, trays)
  live table = data_table.table(
    @steps,
    step => "{step.minute} {step.task} {step.place}",
    step_columns,
    query: one_page,
  )

  <section class="panel steps">
    <h2>"Heating timetable"</h2>
    <data_table.Table table={@table} label="Heating timetable" cards={false}>
      view cell(step, field) {
        match field {
          "time" => <strong class="time">{words.clock(step.minute)}</strong>
          "task" => {
            <span class="task" class.serving-step={step.act == :serve}>
              if step.dish is some(dish) {
                <span class="swatch" style.--hue={colors.hue(dish)}></span>
              }
              <span>{step.task}<small class="muted place"><Place step={step}/></small></span>
            </span>
          }
          else => <Place step={step}/>
        }
      }
    </data_table.Table>
  </section>
}

view Place(step: run_sheet.Step) {
  for position, line in step.place.lines() key position { <span class="line">"{line} "</span> }
}
