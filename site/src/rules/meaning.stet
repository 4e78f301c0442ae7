// What a scene's clips mean, said without a script. The claims of compile are held to this, so it
// mustn't share that module's code.
import ./scene { Choice, Clip, Scene }
import ./script { Action, Cue, Lock, Picks, Question, Script, Tick }
import ./world { Count, Id, World }

// Whether the player has picked the option that the clip waits for, at a choice that they reached.
pub spec fn is_on_branch(scene: Scene, clip: Clip, picks: Picks) -> Bool {
  decreases turn_of(clip)

  option = clip.only_after else return true
  choice = scene.choice_with(option) else return false
  turn_of(choice) < turn_of(clip)
    and picks.get(choice.id) == option
    and is_on_branch(scene, choice, picks)
}

// On one tick, the choices come before the clips that start there.
spec fn turn_of(clip: Clip) -> Int {
  2 * clip.start + if clip.event is :choice(_) { 0 } else { 1 }
}

// Whether the clip does this at that time.
pub spec fn does(scene: Scene, clip: Clip, time: Tick, action: Action) -> Bool {
  (starts, ends) = (time == clip.start, time == clip.start + clip.length)
  match clip.event {
    :walk(it) => (starts and action == :change(:set(it.character, :walking)))
      or (ends and action == :change(:set(it.character, :at(it.to))))
    :line(_) => (starts or ends) and action == :nothing
    :choice(it) => starts and action is :ask(question) and is_question_of(question, it)
    :switch(it) => starts and action == :change(:set(it.thing, if it.is_on { :on } else { :off }))
    :transfer(it) if it.is_gift =>
      starts and action == :change(:give(it.supply, it.amount, limit_of(scene, it.supply)))
    :transfer(it) => starts and action == :change(:spend(it.supply, it.amount))
    :hold(it) =>
      (starts and action == :hold) or (ends and not it.lasts_to_end and action == :release)
  }
}

pub spec fn limit_of(scene: Scene, id: Id) -> Count? { scene.thing(id)?.limit }

pub spec fn has_limits_of(script: Script, scene: Scene) -> Bool {
  every thing in scene.things { script.limits.get(thing.id) == thing.limit }
}

// The designer's pick of a fallback only ever stands in for a default.
spec fn is_question_of(question: Question, choice: Choice) -> Bool {
  question.options == choice.options.map(option => option.id)
    and question.locks
      == choice.options.filter_map(option => Lock { option: option.id, need: try option.need })
    and question.default == choice.default
    and some(question.fallback)
      == if choice.default is not none and choice.fallback is not none {
        choice.fallback
      } else {
        choice.options.first_where(option => option.need is none)?.id
      }
}

// Whether each branch plays all that its clips do, exactly once and on time, and nothing else.
pub spec fn plays_each_once(cues: [Cue], scene: Scene) -> Bool {
  every picks: Picks {
    every deed: Deed {
      cues.count(cue => is_played(deed, cue, picks))
        == scene.clips.count(clip => is_due(deed, scene, clip, picks))
    }
  }
}

pub data Deed { clip: Id, time: Tick, action: Action }

pub spec fn is_played(deed: Deed, cue: Cue, picks: Picks) -> Bool {
  cue.plays(picks) and cue.clip == deed.clip and cue.time == deed.time and cue.action == deed.action
}

pub spec fn is_due(deed: Deed, scene: Scene, clip: Clip, picks: Picks) -> Bool {
  is_on_branch(scene, clip, picks)
    and clip.id == deed.clip
    and does(scene, clip, deed.time, deed.action)
}

pub spec fn are_in_order(cues: [Cue], clips: [Clip]) -> Bool {
  every later in 0..cues.size {
    every at in 0..later { comes_before(cues[at], cues[later], clips) }
  }
}

// On one tick, clips end first, then choices are asked, and then the other clips start. Clips that
// tie go in the order that they were added.
spec fn comes_before(first: Cue, second: Cue, clips: [Clip]) -> Bool {
  any i, one in clips {
    one.id == first.clip and any j, other in clips {
      other.id == second.clip
        and (first.time, step_of(one, first.time), i)
          < (second.time, step_of(other, second.time), j)
    }
  }
}

pub spec fn step_of(clip: Clip, time: Tick) -> Int {
  if time > clip.start { 0 } else if clip.event is :choice(_) { 1 } else { 2 }
}

// Whether each cue has its clip, and each clip a cue, even where no branch plays them.
pub spec fn match_up(cues: [Cue], scene: Scene) -> Bool {
  (every cue in cues {
    any clip in scene.clips { stands_for(cue, scene, clip) }
  })
    and every clip in scene.clips {
      any cue in cues { stands_for(cue, scene, clip) }
    }
}

// Whether the cue is something that the clip does, and plays on the same branches.
pub spec fn stands_for(cue: Cue, scene: Scene, clip: Clip) -> Bool {
  cue.clip == clip.id
    and does(scene, clip, cue.time, cue.action)
    and every picks: Picks { cue.plays(picks) == is_on_branch(scene, clip, picks) }
}

// Whether a sheet has one of the options for every choice, even one that it never reaches.
pub spec fn answers_every_choice(scene: Scene, sheet: Picks) -> Bool {
  every clip in scene.clips {
    if clip.event is :choice(it) {
      any option in it.options { sheet.get(clip.id) == option.id }
    }
  }
}

// Whether the world has what the clip changes. If it didn't, the change would be lost in watching
// and skipping alike, and no comparison would show it.
pub spec fn takes_effect(clip: Clip, world: World) -> Bool {
  match clip.event {
    :walk(it) => world.settings.has(it.character)
    :switch(it) => world.settings.has(it.thing)
    :transfer(it) => world.counts.has(it.supply)
    else => true
  }
}

// Whether a choice has an answer that needs nothing, and the world has all that the others need.
pub spec fn has_sound_needs(clip: Clip, world: World) -> Bool {
  :choice(choice) = clip.event else return true
  (any option in choice.options { option.need is none }) and every option in choice.options {
    match option.need {
      none => true
      some(:switch(it)) => world.settings.has(it.thing)
      some(:at_least(it)) => world.counts.has(it.supply)
    }
  }
}
