// The top of the form for whatever is selected.
import icons { Icon }
import ../state/selection
import ./icon_button { IconButton }

pub view InspectorHeader(title: Str) {
  <header>
    <IconButton label="Back to the cast" icon={icons.arrow_left} on.click={selection.clear()}/>
    <h2>{title}</h2>
    if selection.clip is not none {
      <IconButton label="Duplicate" icon={icons.copy_icon} on.click={selection.duplicate()}/>
    }
    <IconButton label="Delete" icon={icons.trash_2} on.click={selection.remove()}/>
  </header>
}
