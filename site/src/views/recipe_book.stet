// The dishes that the business offers.
import extra/data_table
import ../state/pantry
import ./icon_buttons { DeleteButton, EditButton }
import ./item_editor { item_editor }
import ./recipe_dialog { RecipeDialog }
import ./words

const columns = [
  data_table.column("name", "Dish"),
  data_table.column("portions_per_tray", "Portions in a tray"),
  data_table.column("coolest", "Oven setting"),
  data_table.column("heating_minutes", "Minutes to heat"),
  data_table.column("hold_limit", "Hold limit, minutes"),
  data_table.actions_column("Actions", width: 96),
]

pub view RecipeBook() {
  live editor = item_editor(pantry.recipes)
  live table = data_table.table(pantry.recipes, recipe => recipe.name, columns)

  <title>"Recipe book · Kitchen Check"</title>
  <main class="flow">
    <header>
      <hgroup>
        <h1>"Recipe book"</h1>
        <p>"The dishes that it came with are examples. Put in your own times and hold limits."</p>
      </hgroup>
      <div class="search"><data_table.Search table={@table}/></div>
      <button class="primary" on.click={@editor.open_new()}>"New dish"</button>
    </header>
    <data_table.Table
      table={@table}
      label="Recipes"
      empty="No dishes yet. Press New dish to add one."
    >
      view cell(recipe, field) {
        match field {
          "coolest" => "{words.temperatures(recipe)}"
          "actions" => {
            <span class="row-buttons">
              <EditButton name={recipe.name} on.click={@editor.open(recipe)}/>
              <DeleteButton name={recipe.name} on.click={pantry.remove_item(recipe)}/>
            </span>
          }
          else => "{@table.cell_text(recipe, field)}"
        }
      }
    </data_table.Table>
    <data_table.Footer table={@table}/>
    if @editor.is_open {
      <RecipeDialog
        recipe={@editor.item}
        note="An order that already has a dish keeps its own copy, but goes by this hold limit if it’s shorter."
        taken={@editor.taken}
        on.save={@editor.save(value)}
        on.close={@editor.close()}
      />
    }
  </main>
}
