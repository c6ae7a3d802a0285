// The equipment that the check may suggest renting.
import fields
import extra/data_table
import ../rules/event { Appliance, distinctly_named }
import ../state/pantry
import ./appliance_dialog { ApplianceDialog }
import ./icon_buttons { DeleteButton, EditButton }
import ./item_editor { item_editor }
import ./words

data RentalRow { name: Text, kind: Text, capacity: Text, rent: Int }
pub RentalRow is fields.Fields

const columns = [
  data_table.column("name", "Equipment"),
  data_table.column("kind", "Kind"),
  data_table.column("capacity", "Capacity", sortable: false),
  data_table.column("rent", "Rent"),
  data_table.actions_column("Actions", width: 96),
]

fn row_for(rental: Appliance) -> RentalRow {
  RentalRow {
    name: rental.name,
    kind: words.kind(rental),
    capacity: words.capacity(rental),
    rent: rental.rent else 0,
  }
}

pub view RentalCatalog() {
  live editor = item_editor(pantry.rentals)
  live table = data_table.table(pantry.rentals.map(row_for), row => row.name, columns)

  fn start_adding(usual: Appliance) {
    @editor.open_new(start: distinctly_named(Appliance { ..usual, rent: 50 }, pantry.rentals))
  }

  <title>"Rentals · Kitchen Check"</title>
  <main class="flow">
    <header>
      <hgroup>
        <h1>"Rentals"</h1>
        <p>"When a menu jams, the check looks here. Put in your own supplier’s list and prices."</p>
      </hgroup>
      <button on.click={start_adding(pantry.usual_oven)}>"New oven"</button>
      <button on.click={start_adding(pantry.usual_cabinet)}>"New cabinet"</button>
    </header>
    <data_table.Table table={@table} label="Rentals" empty="There’s nothing to rent.">
      view cell(row, field) {
        match field {
          "rent" => "{words.money(row.rent)}"
          "actions" => {
            rental = pantry.rentals.first_where(it => it.name == row.name) else return
            <span class="row-buttons">
              <EditButton name={row.name} on.click={@editor.open(rental)}/>
              <DeleteButton name={row.name} on.click={pantry.remove_item(rental)}/>
            </span>
          }
          else => "{@table.cell_text(row, field)}"
        }
      }
    </data_table.Table>
    <data_table.Footer table={@table}/>
    if @editor.item is some(rental) {
      <ApplianceDialog
        title="{if @editor.is_new { "New" } else { "Edit" }} {words.kind(rental)}"
        appliance={rental}
        taken={@editor.taken}
        on.save={@editor.save(value)}
        on.close={@editor.close()}
      />
    }
  </main>
}
