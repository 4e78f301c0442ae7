// Turns a scene's clips into a script, and refuses a scene that makes no sense.
import ./branches {
  Branch, all_picks, answers_all, are_all_branches, follows, max_branches, plays_as_taken,
}
import ./meaning {
  answers_every_choice, are_in_order, has_limits_of, has_sound_needs, is_on_branch, limit_of,
  match_up, plays_each_once, takes_effect,
}
import ./scene { Choice, Clip, Kind, Scene, max_options, min_options, switched }
import ./script { Action, Answer, Cue, Lock, Picks, Question, Script }
import ./world { Id, Limits }

part proofs/compile

pub const max_clips = 300
const max_things = 60

pub table Flaw      | message: Str {
  repeated_id       | "Two parts of the scene have the same id."
  wrong_subject     | "A clip is about something that isn't in the cast, or is of the wrong kind."
  wrong_limit       | "Only a supply can have a limit."
  over_its_limit    | "A supply can't start with more than its limit."
  wrong_options     | "A choice needs two to four answers, and its default has to be one of them."
  wrong_need        | "An answer needs something that isn't in the cast, or is of the wrong kind."
  no_free_answer    | "A choice has to keep an answer that needs nothing, or a player could be stuck."
  wrong_fallback    | "A choice's fallback has to be one of its answers that need nothing."
  before_its_choice | "A clip comes before the choice that it depends on."
  too_many_branches | "A scene can have at most 64 branches, so that all of them can be checked."
  too_many_clips    | "A scene can have at most 300 clips, so that checking it stays quick."
  too_many_things   | "A scene can have at most 60 characters and props."
}

expect Flaw.too_many_branches.message.contains("{max_branches}")
expect Flaw.too_many_clips.message.contains("{max_clips}")
expect Flaw.too_many_things.message.contains("{max_things}")

pub fn compile(scene: Scene) -> Script {
  // Each change that the designer put on a branch is played there exactly once, and in its turn.
  claim if succeeds { plays_each_once(result.cues, scene) }
  claim if succeeds { are_in_order(result.cues, scene.clips) }
  claim if succeeds { match_up(result.cues, scene) }
  claim if succeeds {
    every clip in scene.clips { takes_effect(clip, scene.starting_world()) }
  }

  // The limits are the designer's, and the cast list's player is within them.
  claim if succeeds {
    every id: Id { result.limits.get(id) == limit_of(scene, id) }
  }

  claim if succeeds { has_limits_of(result, scene) }
  claim if succeeds { scene.starting_world().is_within(result.limits) }

  // Every choice has an answer that nothing can lock, and each need is on something that suits it.
  claim if succeeds {
    every clip in scene.clips { has_sound_needs(clip, scene.starting_world()) }
  }

  claim if succeeds {
    scene.clips.all_distinct(clip => clip.id) and scene.things.all_distinct(thing => thing.id)
  }

  if scene.clips.size > max_clips { fail Flaw.too_many_clips }
  if scene.things.size > max_things { fail Flaw.too_many_things }

  ids = scene.ids()
  if Set.of(ids).size != ids.size { fail Flaw.repeated_id }
  if scene.things.any(it => it.limit is not none and it.kind != :supply) { fail Flaw.wrong_limit }
  if scene.things.any(it => it.limit is some(most) and it.stock > most) { fail Flaw.over_its_limit }
  if not scene.clips.all(clip => has_right_subject(scene, clip)) { fail Flaw.wrong_subject }
  if not scene.clips.all(has_right_options) { fail Flaw.wrong_options }
  if not scene.clips.all(clip => has_right_needs(scene, clip)) { fail Flaw.wrong_need }
  if not scene.clips.all(has_free_option) { fail Flaw.no_free_answer }
  if not scene.clips.all(has_right_fallback) { fail Flaw.wrong_fallback }

  limits = scene.limits()
  var timed = List<(Phase, Cue)>()
  for done, clip in scene.clips {
    invariant counts_match(timed, scene, scene.clips[..done])
    invariant come_from(timed, scene, scene.clips[..done])
    invariant keep_clip_order(timed, scene.clips[..done])

    timed.append(cues_of(clip, path_to(scene, clip), limits))
  }

  timed.sort_by(((phase, cue)) => (cue.time, Int(phase)))

  script = Script.of(timed.map(pair => pair.1), limits: limits) else fail Flaw.before_its_choice
  if all_picks(script) is none { fail Flaw.too_many_branches }
  script
}

// However a player answers, one of the branches that are checked has just the clips that they see.
pub proof fn no_branch_is_missed(scene: Scene, script: Script, branches: [Branch], sheet: Picks) {
  require compile(scene) returns it and identical(it, script)
  require are_all_branches(script.cues, branches) and answers_every_choice(scene, sheet)
  claim any branch in branches {
    every clip in scene.clips {
      is_on_branch(scene, clip, branch.picks) == is_on_branch(scene, clip, sheet)
    }
  }

  prove answers_all(script.cues, SpecMap.of(sheet))
  prove every branch in branches {
    if follows(branch.picks, SpecMap.of(sheet)) {
      every cue in script.cues { cue.plays(branch.picks) == cue.plays(sheet) }
    }
  } by {
    plays_as_taken(script, script.cues.size, branch.picks, sheet)
  }
}

pub fn flaw_in(scene: Scene) -> Flaw? {
  _ = compile(scene) catch flaw { return flaw }
  none
}

// The earliest that a clip can start on a branch of `choice`. A choice has to be strictly later,
// so that no two of them can wait for each other.
pub fn earliest_after(choice: Clip, clip: Clip) -> Int {
  if clip.event is :choice(_) { choice.start + 1 } else { choice.start }
}

// All the answers that lead to a clip, with the nearest first.
pub fn path_to(scene: Scene, clip: Clip) -> List<Answer> fails Flaw {
  decreases 2 * clip.start + if clip.event is :choice(_) { 0 } else { 1 }

  claim if succeeds {
    every picks: Picks {
      (every answer in result { picks.get(answer.choice) == answer.option })
        == is_on_branch(scene, clip, picks)
    }
  }

  option = clip.only_after else return []
  choice = scene.choice_with(option) else fail Flaw.before_its_choice
  if clip.start < earliest_after(choice, clip) { fail Flaw.before_its_choice }
  [Answer { choice: choice.id, option }] + path_to(scene, choice)
}

// The order of the cues that fall on one tick. Within a phase, they keep the order of their clips.
type Phase = ending | asking | starting

fn cues_of(clip: Clip, path: [Answer], limits: Limits) -> List<(Phase, Cue)> {
  (first, last) = actions_of(clip, limits)
  phase = if clip.event is :choice(_) { Phase.asking } else { Phase.starting }
  var cues: List<(Phase, Cue)> = [
    (phase, Cue { time: clip.start, clip: clip.id, path, action: first }),
  ]
  if clip.has_length() {
    cues.push((:ending, Cue { time: clip.end(), clip: clip.id, path, action: last }))
  }

  cues
}

// What happens when a clip starts, and when it ends.
fn actions_of(clip: Clip, limits: Limits) -> (Action, Action) {
  match clip.event {
    :walk(it) => (:change(:set(it.character, :walking)), :change(:set(it.character, :at(it.to))))
    :line(_) => (:nothing, :nothing)
    :choice(it) => (:ask(question_of(it)), :nothing)
    :switch(it) => (:change(:set(it.thing, switched(it.is_on))), :nothing)
    :transfer(it) if it.is_gift =>
      (:change(:give(it.supply, it.amount, limits.get(it.supply))), :nothing)
    :transfer(it) => (:change(:spend(it.supply, it.amount)), :nothing)
    :hold(_) => (:hold, :release)
  }
}

fn question_of(choice: Choice) -> Question {
  picked = if choice.default is none { none } else { choice.fallback }
  first = choice.options.first_where(option => option.need is none)?.id
  Question {
    options: choice.options.map(option => option.id),
    locks: choice.options.filter_map(option => Lock { option: option.id, need: try option.need }),
    default: choice.default,
    fallback: picked else first else panic("every choice has an answer that needs nothing"),
  }
}

fn has_right_subject(scene: Scene, clip: Clip) -> Bool {
  subject = clip.subject() else return true
  kind = scene.thing(subject)?.kind else return false
  match clip.event {
    :walk(_) | :line(_) | :choice(_) => kind == :character
    :switch(_) => kind.is_switch()
    :transfer(_) => kind == :supply
    :hold(_) => kind.is_on_stage()
  }
}

fn has_right_options(clip: Clip) -> Bool {
  :choice(choice) = clip.event else return true
  if choice.default is some(id) and not choice.options.any(it => it.id == id) { return false }
  min_options <= choice.options.size <= max_options
}

fn has_right_needs(scene: Scene, clip: Clip) -> Bool {
  clip.options().all(option => match option.need {
    none => true
    some(:switch(it)) => scene.thing(it.thing) is some(thing) and thing.kind.is_switch()
    some(:at_least(it)) => scene.thing(it.supply) is some(thing) and thing.kind == :supply
  })
}

fn has_free_option(clip: Clip) -> Bool {
  :choice(choice) = clip.event else return true
  choice.options.any(option => option.need is none)
}

fn has_right_fallback(clip: Clip) -> Bool {
  :choice(choice) = clip.event else return true
  id = choice.fallback else return true
  choice.options.any(option => option.id == id and option.need is none)
}
