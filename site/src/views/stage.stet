// The stage: the set, the cast, and what the camera and the lights are doing.
import ../rules/scene { Hold, Override, Thing }
import ../rules/staging { Pose, pose_of }
import ../rules/wording
import ../rules/world { Spot }
import ../state/document
import ../state/preview
import ../state/selection
import ./figure { Figure }
import ./floor_marks { FloorMarks }
import ./overlays { Belongings, Gamepad, Question, Skipped, Subtitles }
import ./scenery { Doorway, Scenery, height, wall_foot, width, x_of, y_of }

const close_up = 1.6

live holds: List<Hold> = preview.state.held.filter_map(id => {
  if document.scene.clip(id)?.event is some(:hold(hold)) { hold } else { none }
})

// While something is being placed, the floor is marked out and the camera shows all of it.
live spot_to_place: Spot? = if preview.is_playing or preview.is_skipping {
  none
} else {
  selection.spot
}

fn is_in_force(override: Override) -> Bool { @holds.any(hold => hold.override == override) }

// After a skip, a character is drawn where the skip put them, and not where the clips would.
fn pose_now(character: Thing) -> Pose {
  if preview.has_skipped and preview.state.world.setting(character.id) is :at(spot) {
    return Pose.standing(spot)
  }

  pose_of(document.scene, character, preview.started_clips, preview.playhead.ms)
}

// The point that a borrowed camera looks at.
fn camera_target() -> (F64, F64)? {
  if @spot_to_place is not none { return none }
  hold = try @holds.last_where(hold => hold.override == :camera)
  thing = try document.scene.thing(hold.focus else return (width / 2.0, wall_foot))
  if thing.kind == :door { return (x_of(F64(thing.spot.column)), wall_foot - 20.0) }
  pose = pose_now(thing)
  (x_of(pose.column), y_of(pose.row) - 40.0)
}

pub view Stage() {
  live (zoom, left, top) = match camera_target() {
    some((x, y)) => (close_up, framed(x, width), framed(y, height))
    none => (1.0, 0.0, 0.0)
  }

  <div class="stage" class.letterboxed={is_in_force(:bars)} class.dimmed={is_in_force(:lights)}>
    <svg viewBox="0 0 {width} {height}" role="group" aria-label="Stage">
      <g class="camera" style.scale="{@zoom}" style.translate="{@left}px {@top}px">
        <Scenery backdrop={document.scene.backdrop}/>
        for door in document.scene.things_of(:door) { <Door door={door}/> }
        for character in document.scene.things_of(:character).sorted_by(it => pose_now(it).row) {
          <Character character={character} pose={pose_now(character)}/>
        }
        if @spot_to_place is some(spot) { <FloorMarks chosen={spot}/> }
      </g>
    </svg>
    <Belongings/>
    if not is_in_force(:controls) { <Gamepad/> }
    if preview.question is some(id) {
      <Question key={id} id={id}/>
    } else if preview.has_skipped {
      <Skipped/>
    } else {
      <Subtitles/>
    }
  </div>
}

// The shift that centers a close-up on `point`, without showing past the edge of the set.
fn framed(point: F64, extent: F64) -> F64 {
  (extent / 2.0 - point * close_up).clamp(extent - extent * close_up, 0.0)
}

view Door(door: Thing) {
  <g
    class="door"
    role="img"
    aria-label="{wording.name(door)}, {wording.state_of(door, preview.state.world)}"
    transform="translate({x_of(F64(door.spot.column))} {wall_foot})"
  >
    <Doorway is_open={preview.state.world.setting(door.id) == :on}/>
    <text y="-124">{wording.name(door)}</text>
  </g>
}

view Character(character: Thing, pose: Pose) {
  size = 0.92 + 0.04 * pose.row
  stride = if pose.is_walking { (F64(preview.playhead.ms) / 85.0).sin() } else { 0.0 }

  <g
    class="character"
    role="img"
    aria-label="{wording.name(character)}, {wording.state_of(character, preview.state.world)}"
    transform="translate({x_of(pose.column)} {y_of(pose.row)})"
  >
    <g transform="scale({if pose.faces_left { -size } else { size }} {size})">
      <Figure character={character} stride={stride}/>
    </g>
    <text y="17">{wording.name(character)}</text>
  </g>
}
