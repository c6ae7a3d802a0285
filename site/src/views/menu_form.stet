// The courses, their serving times and their dishes.
import icons { Icon }
import text_search
import widgets/combobox
import widgets/toasts
import ../rules/event { Course, Dish, Event }
import ../rules/recipe { Recipe }
import ../state/desk
import ../state/pantry
import ./dish_row { DishRow }
import ./number_field { NumberField }
import ./recipe_dialog { RecipeDialog }
import ./words

// `blamed` is the dish that's causing a jam.
pub view MenuForm(event: Event, blamed: Size?) {
  var creating_for: Course? = none

  <section class="panel" tabindex="-1">
    <header>
      <h2>"The menu"</h2>
      <span class="muted tray-total">{words.trays(event.total_trays())}</span>
    </header>
    <label class="part-fill">
      <input
        type="checkbox"
        checked={event.has_part_filled_trays}
        on.change={desk.revise(it => it.has_part_filled_trays = checked)}
      />
      "Part-fill trays"
    </label>
    // A course or a dish that has moved starts over, so an unfinished entry can't reach another.
    for position, course in event.courses key (position, course.id) {
      <CourseForm
        event={event}
        position={position}
        blamed={blamed}
        on.create={@creating_for = course}
      />
    }
    <button on.click={desk.revise(it => it.add_course())}>
      <Icon name={icons.plus}/>"Add a course"
    </button>
    if @creating_for is some(course) {
      <NewDishDialog event={event} course={course} on.close={@creating_for = none}/>
    }
  </section>
}

view CourseForm(event: Event, position: Size, blamed: Size?, on.create) {
  course = event.courses.get(position) else return
  name = event.course_name(position)

  <div class="course" role="group" aria-label={name}>
    <div class="heading">
      <input
        aria-label="Name of course {position + 1}"
        value={course.name}
        on.change={desk.revise(it => it.courses[position].name = value.trim())}
      />
      <input
        type="time"
        aria-label="Serve {name} at"
        value={words.time_of_day(course.time)}
        on.change={desk.revise(it => it.courses[position].time = words.clock_time(value))}
      />
      <button
        class="ghost icon"
        aria-label="Remove {name}"
        data-tip="Remove this course and its dishes"
        on.click={desk.revise(it => it.remove_course(position))}
      >
        <Icon name={icons.trash_2}/>
      </button>
    </div>
    if event.minute_of(course.time) != course.time {
      <small class="muted">"That’s after midnight."</small>
    }
    <WaveFields course={course} name={name} position={position}/>
    for place, dish in event.dishes if dish.course == position key (place, dish.id) {
      <DishRow
        event={event}
        dish={dish}
        name={event.dish_name(place)}
        position={place}
        is_blamed={blamed == place}
      />
    }
    <DishPicker course={position} course_name={name} on.create={on.create()}/>
  </div>
}

view WaveFields(course: Course, name: Str, position: Size) {
  <div class="waves">
    <label>
      "Waves"
      <NumberField
        label="Waves of {name}"
        number={course.waves}
        on.change={desk.revise(it => it.courses[position].waves = value)}
      />
    </label>
    if course.waves > 1 {
      <label>
        "Minutes apart"
        <NumberField
          label="Minutes apart for {name}"
          number={course.gap}
          on.change={desk.revise(it => it.courses[position].gap = value)}
        />
      </label>
    }
  </div>
}

view DishPicker(course: Size, course_name: Str, on.create) {
  var typed = ""
  live matches = pantry.recipes.filter(recipe => text_search.contains(recipe.name, @typed))

  fn add(recipe: Recipe) {
    desk.revise(it => it.dishes.push(Dish { recipe, course }))
    @typed = ""
  }

  <div class="picker">
    <combobox.Combobox
      aria-label="Add a dish to {course_name}"
      placeholder="Add a dish from the recipe book…"
      mode={:auto_highlight}
      popup_class="recipe-choices"
      text={@typed}
      options={@matches}
      on.input={@typed = value}
      on.pick={add(value)}
    >
      view row(recipe) {
        <span class="choice">
          {recipe.name}<small class="muted">{words.heating(recipe)}</small>
        </span>
      }
    </combobox.Combobox>
    <button aria-label="New dish for {course_name}" on.click={on.create()}>"New"</button>
  </div>
}

view NewDishDialog(event: Event, course: Course, on.close) {
  // Another tab may have moved the course, so it's looked for as the dish is saved.
  fn add(recipe: Recipe) {
    pantry.save_item(recipe)
    if event.courses.find(course) is some(position) {
      desk.revise(it => it.dishes.push(Dish { recipe, course: position }))
    } else {
      toasts.show(
        "That course has changed, so “{recipe.name}” is only in the recipe book.",
        kind: :warning,
        duration: 0s,
      )
    }
  }

  <RecipeDialog
    recipe={none}
    note="It goes on this order, and into the recipe book."
    taken={pantry.recipes.map(recipe => recipe.name)}
    on.save={add(value)}
    on.close={on.close()}
  />
}
