// The dishes that the business offers.
import extra/data_table
import ../rules/recipe { Recipe }
import ../state/pantry
import ./icon_buttons { DeleteButton, EditButton }
import ./recipe_dialog { RecipeDialog }
import ./words

const columns = [
  data_table.column("name", "Dish"),
  data_table.column("portions_per_tray", "Portions in a tray"),
  data_table.column("coolest", "Oven setting"),
  data_table.column("heating_minutes", "Minutes to heat"),
  data_table.column("hold_limit", "Hold limit, minutes"),
  data_table.actions_column("Actions", width: 96),
]

pub view RecipeBook() {
  var is_open = false
  var chosen: Recipe? = none
  live table = data_table.table(pantry.recipes, recipe => recipe.name, columns)

  fn open(take recipe: Recipe?) { (@is_open, @chosen) = (true, recipe) }

  <title>"Recipe book · Kitchen Check"</title>
  <main class="flow">
    <header>
      <hgroup>
        <h1>"Recipe book"</h1>
        <p>"The dishes that it came with are examples. Put in your own times and hold limits."</p>
      </hgroup>
      <div class="search"><data_table.Search table={@table}/></div>
      <button class="primary" on.click={open(none)}>"New dish"</button>
    </header>
    <data_table.Table
      table={@table}
      label="Recipes"
      empty="No dishes yet. Press New dish to add one."
    >
      view cell(recipe, field) {
        match field {
          "coolest" => "{words.temperatures(recipe)}"
          "actions" => {
            <span class="row-buttons">
              <EditButton name={recipe.name} on.click={open(recipe)}/>
              <DeleteButton name={recipe.name} on.click={pantry.remove_recipe(recipe)}/>
            </span>
          }
          else => "{@table.cell_text(recipe, field)}"
        }
      }
    </data_table.Table>
    <data_table.Footer table={@table}/>
    if @is_open {
      <BookDialog chosen={@chosen} on.close={@is_open = false}/>
    }
  </main>
}

// The form follows the book, so that saving it keeps what another tab has changed. Once `chosen`
// has left the book, it's saved as a new dish, and not over another that has taken its name.
view BookDialog(chosen: Recipe?, on.close) {
  var has_left = false
  live saved =
    pantry.recipes.first_where(it => if @has_left { it == chosen } else { it.name == chosen?.name })

  task notice_leaving {
    run while @saved is none

    @has_left = true
  }

  former = @saved?.name else ""

  <RecipeDialog
    recipe={@saved else chosen}
    note="An order that already has a dish keeps its own copy, but goes by this hold limit if it’s shorter."
    taken={pantry.recipes.map(recipe => recipe.name).filter(name => name != former)}
    on.save={pantry.save_recipe(value, former: former)}
    on.close={on.close()}
  />
}
