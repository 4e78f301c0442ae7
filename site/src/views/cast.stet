// The list of everything that the scene can change, and how each thing starts.
import icons { Icon }
import widgets/menus
import ../rules/scene { Backdrop, Kind }
import ../rules/wording
import ../state/document
import ../state/selection
import ./figure { ThingIcon }

pub view Cast() {
  <div class="fields">
    <header>
      <h2>"Cast and props"</h2>
      <menus.Menu class="small" aria-label="Add to the cast">
        view label() { <Icon name={icons.plus}/> "Add" }
        for kind in Kind.all {
          <menus.MenuItem on.click={selection.add_thing(kind)}>{kind.label}</menus.MenuItem>
        }
      </menus.Menu>
    </header>
    if document.scene.things.is_empty() {
      <p class="muted">
        "There's nobody here yet. Add a character, and something for them to find."
      </p>
    }
    <ul class="cast" aria-label="Cast and props, as the scene starts">
      for thing in document.scene.things.sorted_by(thing => Int(thing.kind)) {
        <li>
          <button
            class="plain"
            aria-label="Edit {wording.name(thing)}"
            on.click={selection.select_thing(thing.id)}
          >
            <ThingIcon thing={thing}/>
            <span>{wording.name(thing)}</span>
            <small>{wording.start_of(thing, document.start)}</small>
          </button>
        </li>
      }
    </ul>
    <div class="segmented" role="group" aria-label="Backdrop">
      for backdrop in Backdrop.all {
        <button
          class="small"
          aria-pressed={document.scene.backdrop == backdrop}
          on.click={document.change(scene => scene.backdrop = backdrop)}
        >
          {backdrop.name}
        </button>
      }
    </div>
    <p class="muted">
      <small>
        "Pick a clip on the timeline to edit it, or press a track's + to add one at the playhead."
      </small>
    </p>
  </div>
}
