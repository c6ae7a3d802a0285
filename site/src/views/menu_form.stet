// The courses, their serving times and their dishes.
import icons { Icon }
import text_search
import widgets/combobox
import ../rules/event { Dish, Event }
import ../rules/recipe { Recipe }
import ../state/desk
import ../state/pantry
import ./dish_row { DishRow }
import ./recipe_dialog { RecipeDialog }
import ./words

// `blamed` is the dish that's causing a jam.
pub view MenuForm(event: Event, blamed: Size?) {
  <section class="panel" tabindex="-1">
    <header>
      <h2>"The menu"</h2>
      <span class="muted tray-total">{words.trays(event.total_trays())}</span>
    </header>
    for position in 0..event.courses.size {
      <CourseForm event={event} position={position} blamed={blamed}/>
    }
    <button on.click={desk.revise(it => it.add_course())}>
      <Icon name={icons.plus}/>"Add a course"
    </button>
  </section>
}

view CourseForm(event: Event, position: Size, blamed: Size?) {
  course = event.courses.get(position) else return
  name = event.course_name(position)

  <div class="course" role="group" aria-label={name}>
    <div class="heading">
      <input
        aria-label="Name of course {position + 1}"
        value={course.name}
        on.change={desk.revise(it => it.courses[position].name = value.trim())}
      />
      <input
        type="time"
        aria-label="Serve {name} at"
        value={words.time_of_day(course.time)}
        on.change={desk.revise(it => it.courses[position].time = words.clock_time(value))}
      />
      <button
        class="ghost icon"
        aria-label="Remove {name}"
        data-tip="Remove this course and its dishes"
        on.click={desk.revise(it => it.remove_course(position))}
      >
        <Icon name={icons.trash_2}/>
      </button>
    </div>
    if event.minute_of(course.time) != course.time {
      <small class="muted">"That’s after midnight."</small>
    }
    for place, dish in event.dishes if dish.course == position key (place, dish.recipe.name) {
      <DishRow
        dish={dish}
        name={event.dish_name(place)}
        position={place}
        guests={event.guests}
        is_blamed={blamed == place}
      />
    }
    <DishPicker course={position} course_name={name}/>
  </div>
}

view DishPicker(course: Size, course_name: Str) {
  var typed = ""
  var is_creating = false
  live matches = pantry.recipes.filter(recipe => text_search.contains(recipe.name, @typed))

  fn add(recipe: Recipe) {
    desk.revise(it => it.dishes.push(Dish { recipe, course }))
    @typed = ""
  }

  <div class="picker">
    <combobox.Combobox
      aria-label="Add a dish to {course_name}"
      placeholder="Add a dish from the recipe book…"
      mode={:auto_highlight}
      popup_class="recipe-choices"
      text={@typed}
      options={@matches}
      on.input={@typed = value}
      on.pick={add(value)}
    >
      view row(recipe) {
        <span class="choice">
          {recipe.name}<small class="muted">{words.heating(recipe)}</small>
        </span>
      }
    </combobox.Combobox>
    <button aria-label="New dish for {course_name}" on.click={@is_creating = true}>"New"</button>
  </div>
  if @is_creating {
    <RecipeDialog
      recipe={none}
      note="It goes on this order, and into the recipe book."
      taken={pantry.recipes.map(recipe => recipe.name)}
      on.save={
        pantry.save_recipe(value)
        add(value)
      }
      on.close={@is_creating = false}
    />
  }
}
