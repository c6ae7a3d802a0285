// Which item of the recipe book or the rental list is open in a dialog. The form follows the list,
// so that saving it keeps what another tab has changed.
import ../state/pantry { Item }

type Stage<T> =
  | closed
  | adding(start: T?)
  | editing(T)
  | orphaned(T)  // Another tab has deleted or renamed it.

pub helper item_editor<T: Item>(items: [T]) {
  var stage: Stage<T> = :closed

  // What Save replaces. Once an item has left the list, it's saved anew, and not over another that
  // has taken its name. Only the very same item, brought back by Undo, counts as it.
  live saved: T? = match @stage {
    :closed | :adding(_) => none
    :editing(chosen) => items.first_where(it => it.called() == chosen.called())
    :orphaned(chosen) => items.first_where(it => it == chosen)
  }

  pub live is_open = @stage is not :closed
  pub live is_new = @stage is :adding(_)

  // What the form is filled in with, if anything.
  pub live item: T? = match @stage {
    :closed => none
    :adding(start) => start
    :editing(chosen) | :orphaned(chosen) => @saved else chosen
  }

  // The names that it can't be given.
  pub live taken = items.map(it => it.called()).filter(name => name != @saved?.called())

  task notice_leaving {
    run while @stage is :editing(_) and @saved is none

    if @stage is :editing(chosen) { @stage = :orphaned(chosen) }
  }

  pub fn open_new(take start: T? = none) { @stage = :adding(start) }
  pub fn open(take chosen: T) { @stage = :editing(chosen) }
  pub fn save(entered: T) { pantry.save_item(entered, replacing: @saved?.called()) }
  pub fn close() { @stage = :closed }
}
