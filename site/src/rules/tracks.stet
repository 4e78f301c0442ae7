// Sorts clips onto the timeline's tracks, and stacks those that would overlap.
import ./scene { Clip, Scene }
import ./script { Tick }
import ./wording
import ./world { Id }

pub type Track = walks(Id) | dialogue | choices | lasting | temporary

pub fn tracks_of(scene: Scene) -> List<Track> {
  scene.things_of(:character).map(character => Track.walks(character.id))
    + [:dialogue, :choices, :lasting, :temporary]
}

pub fn track_of(clip: Clip) -> Track {
  match clip.event {
    :walk(walk) => :walks(walk.character)
    :line(_) => :dialogue
    :choice(_) => :choices
    :switch(_) | :transfer(_) => :lasting
    :hold(_) => :temporary
  }
}

// Lines, and one character's moves, follow each other. So a new one waits for those under way.
// `clips` are in the order that they start.
pub fn free_time(clips: [Clip], track: Track, wanted: Tick) -> Tick {
  if track is not :walks(_) | :dialogue { return wanted }
  var time = wanted
  for clip in clips {
    if track_of(clip) == track and clip.start <= time < clip.end() { time = clip.end() }
  }

  time
}

// How much time the timeline shows, which leaves room to add to the longest branch.
pub fn span(scene: Scene) -> Tick {
  max((scene.clips.map(clip => clip.end()).max() else 0) + 30, 120).round_up(10)
}

// A clip's place on its track, in pixels.
pub data Bar { clip: Clip, label: Text, left: F64, width: F64, lane: Size }

// `clips` are in the order that they start, `scale` is pixels per tick, and the branch ends at
// `end`.
pub fn bars(scene: Scene, clips: [Clip], scale: F64, end: Tick) -> List<Bar> {
  var placed = List<Bar>(), lane_ends = List<F64>()
  for clip in clips {
    label = wording.clip_label(scene, clip)
    (left, width) = (F64(clip.start) * scale, width_of(clip, label, scale, end))

    // Half a pixel of slack keeps clips that just touch in one lane.
    lane = lane_ends.find_where(taken => taken <= left + 0.5) else lane_ends.size
    if lane == lane_ends.size { lane_ends.push(0.0) }
    lane_ends[lane] = left + width
    placed.push(Bar { clip, label, left, width, lane })
  }

  placed
}

// A clip that takes no time is as wide as its words need.
fn width_of(clip: Clip, label: Str, scale: F64, end: Tick) -> F64 {
  if clip.has_length() { return max(F64(clip.length) * scale, 12.0) }
  if clip.event is :hold(_) { return max(F64(end - clip.start) * scale, 12.0) }
  trimmings = if clip.event is :choice(_) { 56.0 } else { 36.0 }
  min(trimmings + 6.2 * F64(label.char_count()), 240.0)
}

// The ticks between the ruler's labels, such that they don't crowd each other.
pub fn ruler_step(scale: F64) -> Tick {
  [10, 20, 50, 100, 300].first_where(step => F64(step) * scale >= 36.0) else 600
}
