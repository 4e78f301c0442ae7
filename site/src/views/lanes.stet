// The timeline's tracks, and the clips on them.
import icons { Icon }
import extra/sortable/dragging
import ../rules/editing { Grip }
import ../rules/scene { Clip, Scene, latest_start }
import ../rules/staging { clips_on }
import ../rules/tracks { Bar, Track, bars, track_of, tracks_of }
import ../rules/wording
import ../rules/world { Id }
import ../state/document
import ../state/preview
import ../state/selection
import ./add_clip { AddClip }
import ./figure { ThingIcon, color_of }

const lane_height = 25
const edge_width = 8.0

// A clip that's under the pointer's button, and where in the window it was pressed.
data Press { clip: Id, grip: Grip, x: F64, handle: EventHandle }

pub view Tracks(scale: F64) {
  var press: Press? = none
  var distance = 0

  // The scene isn't changed until the drop, so a drag that's interrupted leaves nothing to undo.
  live drag = dragging.drag<Id>(
    on.lift: follow(),
    on.follow: follow(),
    on.drop: drop(),
    on.cancel: @distance = 0,
  )
  live shown = dragged(document.scene, @press, @distance)
  live clips = clips_on(@shown, document.script.cues, preview.picks)

  task cancel_on_escape {
    run while @drag.is_lifted

    await Window.wait_for_key("Escape")
    @distance = 0
    @drag.stop()
  }

  fn begin(pressed: Press) {
    if @drag.begin(pressed.clip, pressed.handle) { @press = pressed }
  }

  fn follow() {
    from = @press?.x else return
    @distance =
      ((@drag.pointer.x - from) / scale).round().to_int_clamped(-latest_start, latest_start)
  }

  fn drop() {
    if @press is some(pressed) { selection.drag(pressed.clip, pressed.grip, @distance) }
    @distance = 0
  }

  <div class="tracks" on.touchmove={if @drag.is_lifted { event.prevent_default() }}>
    for track in tracks_of(document.scene) key track {
      <TrackRow
        track={track}
        clips={@clips.filter(clip => track_of(clip) == track)}
        scale={scale}
        on.press={begin(value)}
      />
    }
  </div>
}

fn dragged(take scene: Scene, press: Press?, distance: Int) -> Scene {
  if press is some(it) and distance != 0 {
    editing.drag_clip(edit scene, it.clip, it.grip, distance)
  }

  scene
}

fn name_of(scene: Scene, track: Track) -> Text {
  match track {
    :walks(id) => wording.name_of(scene, id)
    :dialogue => "Dialogue"
    :choices => "Choices"
    :lasting => "Lasting"
    :temporary => "Temporary"
  }
}

fn color_for(scene: Scene, track: Track) -> Literal {
  match track {
    :walks(id) => color_of(scene.thing(id)?.tint else :teal)
    :dialogue => "#8fb4e8"
    :choices => "#c4a3ff"
    :lasting => "#ffd479"
    :temporary => "#9aa6bd"
  }
}

view TrackRow(track: Track, clips: List<Clip>, scale: F64, on.press: Press) {
  live placed = bars(document.scene, clips, scale, preview.length)
  live lanes = (@placed.map(bar => bar.lane).max() else 0) + 1
  live name = name_of(document.scene, track)

  <div
    class="timeline-row"
    role="group"
    aria-label="{@name} track"
    style.--tone={color_for(document.scene, track)}
  >
    <div class="row-head">
      <TrackIcon track={track}/>
      <span class="name">{@name}</span>
      <AddClip track={track}/>
    </div>
    <div class="lanes" style.height="{@lanes * lane_height + 3}px">
      for bar in @placed key bar.clip.id { <ClipBar bar={bar} on.press={on.press(value)}/> }
    </div>
  </div>
}

view TrackIcon(track: Track) {
  <span class="track-icon">
    match track {
      :walks(id) => if document.scene.thing(id) is some(character) {
        <ThingIcon thing={character}/>
      }
      :dialogue => <Icon name={icons.message_square}/>
      :choices => <Icon name={icons.split}/>
      :lasting => <Icon name={icons.key_round}/>
      :temporary => <Icon name={icons.video}/>
    }
  </span>
}

view ClipBar(bar: Bar, on.press: Press) {
  live needs_default = document.audit.marks.has(bar.clip.id)

  fn press(event: PointerEvent) {
    is_at_end = bar.clip.has_length() and event.width - event.x < min(edge_width, event.width / 3.0)
    grip: Grip = if is_at_end { :end } else if event.shift { :with_the_rest } else { :body }
    on.press(Press { clip: bar.clip.id, grip, x: event.client_x, handle: event.handle })
  }

  <button
    class="plain clip"
    class.instant={not (bar.clip.has_length() or bar.clip.event is :hold(_))}
    class.resizable={bar.clip.has_length()}
    class.needs-default={@needs_default}
    aria-label="{bar.label}, at {wording.seconds(bar.clip.start)}{if @needs_default { ", needs a default" } else { "" }}"
    aria-pressed={selection.id == bar.clip.id}
    on.click={selection.select_clip(bar.clip.id)}
    on.pointerdown={press(event)}
    style.left="{bar.left}px"
    style.width="{bar.width}px"
    style.top="{bar.lane * lane_height + 3}px"
  >
    if @needs_default { <Icon name={icons.triangle_alert}/> }
    if bar.clip.only_after is not none { <Icon name={icons.corner_down_right}/> }
    <span>
      if bar.clip.event is :walk(walk) { "To {wording.spot_name(walk.to)}" } else { {bar.label} }
    </span>
  </button>
}
