// The preview: which branch is showing, and how far into it the playhead is.
import ../rules/audit { Boundary, boundaries, duration }
import ../rules/branches { settle_picks }
import ../rules/locks { locks_at }
import ../rules/script { Lock, Picks, Tick, ms_per_tick }
import ../rules/staging { Playhead, clips_on }
import ../rules/tracks { span }
import ../rules/world { Id }
import ./document

// An edit may remove an option that's wanted, or shorten the timeline, so these are only wishes.
var wanted_picks = Picks()
var wanted_playhead = Playhead {}

pub var is_playing = false

// Once Skip has been pressed, this has the player's answers to the choices that it stopped at.
var skip_answers: Picks? = none

pub live picks = settle_picks(document.script, @wanted_picks)
pub live length: Tick = duration(document.script, @picks)

// The playhead can be put past the scene's end, since that's where new clips are often wanted.
live last_ms = span(document.scene) * ms_per_tick
pub live playhead = Playhead { ..@wanted_playhead, ms: min(@wanted_playhead.ms, @last_ms) }
pub live played = @playhead.cues_played(document.script, @picks)
pub live is_over = @playhead.tick() >= @length

// What skipping at the playhead comes to, whether or not Skip has been pressed.
pub live audit = document.audit.with_answers(@skip_answers else Picks())
pub live comparison = @audit.compare(@played, @picks, :list)

pub live is_skipping = @skip_answers is not none
pub live has_skipped = @is_skipping and @comparison.stop is none
pub live can_skip = not @is_skipping and not @is_over

// The choice that's on the stage.
pub live question: Id? = if @is_skipping {
  @comparison.stop
} else {
  @playhead.waiting_at(document.script, @picks)
}

// Its locked answers. Where a skip stops to ask, they're those of a player who had watched so far.
pub live locks: List<Lock> = if @question is some(choice) {
  locks_at(document.script, choice, document.start, @comparison.list.picks)
} else {
  []
}

pub live started_clips = clips_on(document.scene, document.script.cues[..@played], @picks)

pub live state = if @has_skipped {
  @comparison.skipped
} else if @is_over {
  document.script.watch(document.start, @picks)
} else {
  document.script.watch_until(@played, document.start, @picks)
}

task run_clock {
  run while @is_playing and @question is none

  var last_frame = await Window.next_frame()
  loop {
    now = await Window.next_frame()

    // A hidden tab gets no frames, so a long gap counts as a short one.
    elapsed = (now.round() - last_frame.round()).to_int_clamped(0, 250)
    last_frame = now
    @wanted_playhead.advance(elapsed, document.script, @picks)
    if @is_over { seek(@length) }
  }
}

pub fn play_or_pause() {
  if @is_over { seek(0) }
  @skip_answers = none
  @is_playing = not @is_playing
}

pub fn seek(time: Tick) { pause_at(time * ms_per_tick) }

fn pause_at(ms: Int) {
  @is_playing = false
  @skip_answers = none
  @wanted_playhead = Playhead { ms: ms.clamp(0, @last_ms) }
}

pub fn reset() {
  @wanted_picks.clear()
  seek(0)
}

pub fn show_branch(branch: Picks) {
  @wanted_picks = branch
  pause_at(@playhead.ms)
}

pub fn go_to(branch: Picks, boundary: Boundary) {
  show_branch(branch)
  @wanted_playhead = Playhead.at(document.script, boundary.time, boundary.played)
}

pub fn step_forward() {
  ahead = boundaries(document.script, @picks).first_where(it => progress_at(it) > progress())
  if ahead is some(boundary) { go_to(@picks, boundary) } else if not @is_over { seek(@length) }
}

pub fn step_back() {
  behind = boundaries(document.script, @picks).last_where(it => progress_at(it) < progress())
  go_to(@picks, behind else return)
}

// The time alone can't tell before a choice from after it, so the cues that have played count too.
fn progress() -> (Int, Int) { (@playhead.ms, @played) }

fn progress_at(boundary: Boundary) -> (Int, Int) {
  there = Playhead.at(document.script, boundary.time, boundary.played)
  (there.ms, there.cues_played(document.script, @picks))
}

// Goes to the moment when a clip starts, on a branch that plays it.
pub fn show_clip(id: Id) {
  at = document.script.cues.find_where(cue => cue.clip == id) else return
  cue = document.script.cues[at]
  var branch = copy @picks
  for step in cue.path { branch[step.choice] = step.option }
  go_to(branch, Boundary { time: cue.time, played: at })
}

pub fn skip() {
  if not @can_skip { return }
  @is_playing = false
  @skip_answers = Picks()
}

pub fn take_back_skip() { @skip_answers = none }

pub fn answer(choice: Id, option: Id) {
  if edit @skip_answers is some(answers) {
    answers[choice] = option
    return
  }

  @wanted_picks[choice] = option
  @wanted_playhead.answered.push(choice)
  @is_playing = true
}
