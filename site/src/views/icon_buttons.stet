// The small buttons at the end of a row. Each names its row for screen readers.
import icons { Icon }

pub view EditButton(name: Str, on.click) {
  <button class="ghost icon small" aria-label="Edit {name}" data-tip="Edit" on.click={on.click()}>
    <Icon name={icons.pencil}/>
  </button>
}

// This takes something off an order, where `DeleteButton` is for what's saved for good.
pub view RemoveButton(name: Str, on.click) {
  <button
    class="ghost icon small"
    aria-label="Remove {name}"
    data-tip="Remove"
    on.click={on.click()}
  >
    <Icon name={icons.x}/>
  </button>
}

pub view DeleteButton(name: Str, on.click) {
  <button
    class="ghost icon small"
    aria-label="Delete {name}"
    data-tip="Delete"
    on.click={on.click()}
  >
    <Icon name={icons.trash_2}/>
  </button>
}
