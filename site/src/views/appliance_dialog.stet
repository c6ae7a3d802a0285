// The form for an oven or a warming cabinet, whether it's the venue's or one to rent.
import unicode
import widgets/dialog
import ../rules/event { Appliance, Kind, Price, Shelves }
import ../rules/recipe { Degrees }
import ./recipe_dialog { name_problem }

// The form starts from `appliance`, and keeps its kind. Two can't share a name, since the
// timetable has to tell the crew which to use.
pub view ApplianceDialog(
  title: Str,
  appliance: Appliance,
  taken: [Text],
  on.save: Appliance,
  on.close,
) {
  var name: Text = appliance.name
  var shelves: Shelves? = appliance.shelves
  var hottest: Degrees? = if appliance.kind is :oven(limit) { limit } else { none }
  var rent: Price? = appliance.rent
  var problem: Text? = none

  fn submit() {
    @problem = name_problem(@name, taken)
    if @problem is not none { return }

    kind: Kind = if appliance.is_oven() { :oven(@hottest else return) } else { :cabinet }
    on.save(Appliance {
      name: unicode.trim(@name),
      kind,
      shelves: @shelves else return,
      rent: @rent,
    })

    on.close()
  }

  <dialog.AlertDialog aria-label={title} on.close={on.close()}>
    <form on.submit={submit()}>
      <h2>{title}</h2>
      <label>"Called" <input required value={edit @name}/></label>
      <div class="pair">
        <label>
          "Shelves"
          <input aria-label="Shelves" required inputmode="numeric" value={edit @shelves}/>
          <small>"Count one for each tray that fits."</small>
        </label>
        if appliance.is_oven() {
          <label>
            "Hottest, °C"
            <input aria-label="Hottest, °C" required inputmode="numeric" value={edit @hottest}/>
            <small>"What it really reaches."</small>
          </label>
        }
        if appliance.rent is not none {
          <label>"Rent, $" <input required inputmode="numeric" value={edit @rent}/></label>
        }
      </div>
      if @problem is some(message) { <p class="danger" role="alert">{message}</p> }
      <footer>
        <button type="button" on.click={on.close()}>"Cancel"</button>
        <button class="primary">"Save"</button>
      </footer>
    </form>
  </dialog.AlertDialog>
}
