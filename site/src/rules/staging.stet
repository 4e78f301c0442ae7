// What the stage shows at one moment of a branch.
import ./scene { Clip, Scene, Thing }
import ./script { Cue, Picks, Script, Tick, ms_per_tick }
import ./world { Id, Spot }

// A lasting change is announced on the stage for this long.
const notice_ms = 1500

// How far a player has got. `answered` has the choices at that very moment that are behind them.
pub data Playhead { ms: Int = 0, answered: List<Id> = [] }

// The playhead at `time`, once the first `played` cues have gone by.
pub fn Playhead.at(script: Script, time: Tick, played: Size) -> Playhead {
  asked = script.cues[..played].filter(cue => cue.action is :ask(_))
  Playhead { ms: time * ms_per_tick, answered: asked.map(cue => cue.clip) }
}

// The tick that the playhead is in.
pub fn Playhead.tick(self) -> Tick { @ms / ms_per_tick }

// The same, with the fraction of a tick, so that it can be drawn moving smoothly.
pub fn Playhead.exact_ticks(self) -> F64 { F64(@ms) / F64(ms_per_tick) }

// The position of the next choice that will hold the scene up.
fn Playhead.next_question(self, script: Script, picks: Picks) -> Size? {
  script.cues.find_where(cue => {
    due = cue.time * ms_per_tick
    is_behind = due < @ms or (due == @ms and @answered.has(cue.clip))
    cue.action is :ask(_) and cue.plays(picks) and not is_behind
  })
}

pub fn Playhead.cues_played(self, script: Script, picks: Picks) -> Size {
  due = script.cues.count(cue => cue.time * ms_per_tick <= @ms)
  min(due, @next_question(script, picks) else due)
}

pub fn Playhead.waiting_at(self, script: Script, picks: Picks) -> Id? {
  question = script.cues[try @next_question(script, picks)]
  if question.time * ms_per_tick == @ms { question.clip } else { none }
}

// Moves on by `ms`, but never past a choice that hasn't been answered.
pub fn Playhead.advance(edit self, ms: Int, script: Script, picks: Picks) {
  stop = @next_question(script, picks).map(at => script.cues[at].time * ms_per_tick)
  next = min(@ms + ms, stop else @ms + ms)
  if next != @ms { self = Playhead { ms: next } }
}

// The clips that these cues play on one branch, in the order that they start.
pub fn clips_on(scene: Scene, cues: [Cue], picks: Picks) -> List<Clip> {
  playing = Set.of(cues.filter(cue => cue.plays(picks)).map(cue => cue.clip))
  scene.clips.filter(clip => playing.has(clip.id)).sorted_by(clip => clip.start)
}

pub fn is_running(clip: Clip, ms: Int) -> Bool {
  clip.start * ms_per_tick <= ms < clip.end() * ms_per_tick
}

pub fn is_news(clip: Clip, ms: Int) -> Bool {
  clip.event is :switch(_) | :transfer(_) and 0 <= ms - clip.start * ms_per_tick < notice_ms
}

// Where a character is drawn, in columns and rows.
pub data Pose { column: F64, row: F64, is_walking: Bool = false, faces_left: Bool = false }

pub fn Pose.standing(spot: Spot) -> Pose {
  Pose {
    column: F64(spot.column),
    row: F64(spot.row),
    faces_left: spot.column * 2 >= world.columns,
  }
}

// A character reaches each walk's spot just as that walk ends, as the script has it. So where walks
// overlap, they head for the one that ends first, or if those tie, for the one that was added last.
pub fn pose_of(scene: Scene, character: Thing, started: [Clip], ms: Int) -> Pose {
  walks = scene.clips
    .filter(clip => clip.event is :walk(walk) and walk.character == character.id)
    .filter(clip => started.any(it => it.id == clip.id))
  by_priority = walks.reversed().sorted_by(clip => clip.end())
  turns = walks.flat_map(clip => [clip.start * ms_per_tick, clip.end() * ms_per_tick]).sorted()

  // From one start or end to the next, the character goes in a straight line.
  var pose = Pose.standing(character.spot)
  for at in 1..turns.size {
    (from, until) = (turns[at - 1], min(turns[at], ms))
    if from >= until { continue }
    clip = by_priority.first_where(it => is_running(it, from)) else continue
    :walk(walk) = clip.event else panic("these are all walks")
    arrives = clip.end() * ms_per_tick
    pose = if until == arrives {
      Pose.standing(walk.to)
    } else {
      pose.toward(walk.to, F64(until - from) / F64(arrives - from))
    }
  }

  pose
}

fn Pose.toward(self, to: Spot, progress: F64) -> Pose {
  (across, down) = (F64(to.column) - @column, F64(to.row) - @row)
  Pose {
    column: @column + across * progress,
    row: @row + down * progress,
    is_walking: across != 0.0 or down != 0.0,
    faces_left: across < 0.0,
  }
}
