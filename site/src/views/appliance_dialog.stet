// The form for an oven or a warming cabinet, whether it's the venue's or one to rent.
import unicode
import widgets/dialog
import ../rules/event { Appliance, Kind, Price, Shelves }
import ../rules/names
import ../rules/recipe { Degrees }

// The form starts from `appliance`, and keeps its kind. Two can't share a name, since the
// timetable has to tell the crew which to use.
pub view ApplianceDialog(
  title: Str,
  appliance: Appliance,
  taken: [Text],
  on.save: Appliance,
  on.close,
) {
  var problem: Text? = none

  // A cabinet's form has no `hottest`, and the form for the venue's own equipment has no `rent`.
  fn submit(name: Text, shelves: Shelves, hottest: Degrees?, rent: Price?) {
    @problem = names.problem(name, taken)
    if @problem is not none { return }

    kind: Kind = if appliance.is_oven() { :oven(hottest else return) } else { :cabinet }
    on.save(Appliance { ..appliance, name: unicode.trim(name), kind, shelves, rent })
    on.close()
  }

  <dialog.AlertDialog aria-label={title} on.close={on.close()}>
    // allow(unchecked-edit): callers pass the newest appliance, and untouched fields follow it.
    <form on.submit={submit(form)}>
      <h2>{title}</h2>
      <label>"Called" <input required name="name" value={appliance.name}/></label>
      <div class="pair">
        <div>
          <label>
            "Shelves"
            <input
              aria-label="Shelves"
              required
              inputmode="numeric"
              name="shelves"
              value={appliance.shelves}
            />
            <small>"Count one for each tray that fits."</small>
          </label>
        </div>
        // This blank field tells the compiler that a cabinet is meant to be saved with no
        // `hottest`. An oven's own field, below, takes its place.
        <input type="hidden" name="hottest"/>
        if appliance.kind is :oven(hottest) {
          <div>
            <label>
              "Hottest, °C"
              <input
                aria-label="Hottest, °C"
                required
                inputmode="numeric"
                name="hottest"
                value={hottest}
              />
              <small>"What it really reaches."</small>
            </label>
          </div>
        }
        if appliance.rent is not none {
          <div>
            <label>
              "Rent, $" <input required inputmode="numeric" name="rent" value={appliance.rent}/>
            </label>
          </div>
        }
      </div>
      if @problem is some(message) { <p class="danger" role="alert">{message}</p> }
      <footer>
        <button type="button" on.click={on.close()}>"Cancel"</button>
        <button class="primary">"Save"</button>
      </footer>
    </form>
  </dialog.AlertDialog>
}
