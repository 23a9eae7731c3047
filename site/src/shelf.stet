// Making and deleting canyons.
import icons { Icon }
import widgets/dialog
import widgets/toasts
import ./rules/design { Design }
import ./rules/levels { Level, first_crossing }
import ./rules/progress { max_added }
import ./saves
import ./switching
import ./workshop

// `id` is none if there was no room for it.
pub fn open_added(id: Text?) {
  if id is some(added) {
    switching.open_level(added)
  } else {
    toasts.show("You have {max_added} canyons. Delete one first.")
  }
}

fn make() {
  open_added(saves.make(Design("My canyon", workshop.level.canyon), workshop.built))
}

action delete(level: Level) {
  skip if running

  detail = "Its rigs and its score will go too, and this can't be undone."
  if await dialog.confirm(
    "Delete “{level.name}”?",
    detail: detail,
    accept: "Delete",
    is_destructive: true,
  ) {
    if workshop.level.id == level.id { switching.open_level(first_crossing.id) }
    saves.delete(level.id)
  }
}

pub view ShelfButtons() {
  <div class="row" tabindex="-1">
    <button class="small" on.click={make()}><Icon name={icons.copy_plus}/>"Make a canyon"</button>
    if not workshop.level.is_built_in() {
      <button class="small" on.click={delete(workshop.level)}>
        <Icon name={icons.trash_2}/>"Delete the canyon"
      </button>
    }
  </div>
}
