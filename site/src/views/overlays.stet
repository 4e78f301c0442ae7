// What's drawn over the stage, as the game's own interface would be.
import icons { Icon }
import ../rules/scene { Thing }
import ../rules/staging { is_news, is_running }
import ../rules/wording
import ../rules/world { Id, World }
import ../state/document
import ../state/preview
import ../state/selection
import ./figure { ThingIcon, color_of }

fn is_carried(thing: Thing, world: World) -> Bool {
  match thing.kind {
    :supply => world.count(thing.id) > 0
    :key_item | :flag => world.setting(thing.id) == :on
    :character | :door => false
  }
}

// The inventory and the story flags. One that has just changed lights up.
pub view Belongings() {
  live carried = document.scene.things.filter(thing => is_carried(thing, preview.state.world))
  live changed = preview.started_clips
    .filter(clip => is_news(clip, preview.playhead.ms))
    .filter_map(clip => clip.subject())

  <ul class="belongings" aria-label="Inventory and flags">
    for thing in @carried {
      <li class.flag={thing.kind == :flag} class.changed={@changed.has(thing.id)}>
        <ThingIcon thing={thing}/>
        if preview.state.world.counts.get(thing.id) is some(count) { "{count} " }
        {wording.name(thing)}
      </li>
    }
  </ul>
}

pub view Gamepad() {
  <div class="gamepad" role="img" aria-label="The player's controls">
    <span class="stick"><Icon name={icons.move}/></span>
    <span class="b">"B"</span>
    <span class="a">"A"</span>
  </div>
}

fn hint() -> Str? {
  if preview.is_playing { return none }
  if selection.clip?.event is some(:walk(_)) {
    return "Click the floor to set where this move ends."
  }

  if selection.spot is not none { return "Click the floor to set the starting place." }
  if preview.playhead.ms > 0 or selection.id is not none { return none }
  if document.scene.clips.is_empty() {
    return "Nothing happens yet. Press a track's + to add a clip."
  }

  "Watch the scene, and skip whenever you like. It should end the same way."
}

pub view Subtitles() {
  <div class="subtitles">
    if hint() is some(text) { <p class="hint">{text}</p> }
    for clip in preview.started_clips {
      :line(line) = clip.event else continue
      if not is_running(clip, preview.playhead.ms) { continue }
      <p class.narration={line.speaker is none}>
        if line.speaker is some(id) and document.scene.thing(id) is some(speaker) {
          <b style.color={color_of(speaker.tint)}>"{wording.name(speaker)} "</b>
        }
        {wording.or_else(line.text, "…")}
      </p>
    }
  </div>
}

pub view Skipped() {
  <div class="subtitles" role="status">
    <p class="skipped">
      "Skipped at {wording.seconds(preview.playhead.tick())}. This is where the player lands."
    </p>
  </div>
}

pub view Question(id: Id) {
  clip = document.scene.clip(id) else return

  <div class="question" role="group" aria-label="Choice">
    if preview.is_skipping {
      <small>"This choice has no default, so the skip has to stop and ask."</small>
    }
    <p>{wording.clip_label(document.scene, clip)}</p>
    <div>
      for option in clip.options() {
        lock = preview.locks.first_where(it => it.option == option.id)
        <button disabled={lock is not none} on.click={preview.answer(id, option.id)}>
          {wording.option_label(document.scene, option.id)}
          if lock is some(it) {
            <span class="need">
              <Icon name={icons.lock}/> " Needs {wording.need_text(document.scene, it.need)}"
            </span>
          }
        </button>
      }
    </div>
  </div>
}
