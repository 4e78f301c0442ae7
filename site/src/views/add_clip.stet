// The button at the head of a track, which adds a clip at the playhead.
import icons { Icon }
import widgets/menus
import ../rules/editing
import ../rules/scene { Choice, Clip, Hold, Line, Option, Override, Walk }
import ../rules/tracks { Track }
import ../rules/wording
import ../rules/world { Id, Spot, columns }
import ../state/document
import ../state/preview
import ../state/selection { add_clip }
import ./figure { ThingIcon }
import ./icon_button { IconButton }

pub view AddClip(track: Track) {
  match track {
    :walks(id) => <Plus
      label="Add a move for {wording.name_of(document.scene, id)}"
      on.click={add_walk(id)}
    />
    :dialogue => <Plus label="Add a line" on.click={add_line()}/>
    :choices => <Plus label="Add a choice" on.click={add_choice()}/>
    :lasting => <PlusMenu label="Add a lasting change"><LastingItems/></PlusMenu>
    :temporary => <PlusMenu label="Add a temporary change"><TemporaryItems/></PlusMenu>
  }
}

// The move starts out as a few steps toward the middle of the stage.
fn add_walk(character: Id) {
  from = match preview.state.world.setting(character) {
    :at(spot) => spot
    else => document.scene.thing(character)?.spot else return
  }

  column = if from.column < columns / 2 { from.column + 3 } else { from.column - 3 }
  add_clip(:walk(Walk { character, to: Spot { ..from, column } }))
}

fn add_line() {
  add_clip(:line(Line { speaker: document.scene.things_of(:character).first()?.id, text: "" }))
}

fn add_choice() {
  options = [Option { id: 1, label: "Yes" }, Option { id: 2, label: "No" }]
  add_clip(:choice(Choice { prompt: "", options }))
}

view LastingItems() {
  live things = document.scene.props()

  for thing in @things {
    <menus.MenuItem on.click={add_clip(editing.lasting_change(thing))}>
      <ThingIcon thing={thing}/>
      {wording.clip_label(document.scene, Clip {
        id: 0,
        start: 0,
        event: editing.lasting_change(thing),
      })}
    </menus.MenuItem>
  }
  if @things.is_empty() {
    <menus.MenuItem on.click={selection.clear()}>
      "First add a door, an item or a flag to the cast"
    </menus.MenuItem>
  }
}

view TemporaryItems() {
  for override in Override.all {
    <menus.MenuItem on.click={add_clip(:hold(Hold { override }))}>{override.label}</menus.MenuItem>
  }
}

view Plus(label: Str, on.click) {
  <IconButton class="small" label={label} icon={icons.plus} on.click={on.click()}/>
}

view PlusMenu(label: Str, children: view()) {
  <menus.Menu class="ghost icon small" aria-label={label} data-tip={label}>
    view label() { <Icon name={icons.plus}/> }
    children()
  </menus.Menu>
}
