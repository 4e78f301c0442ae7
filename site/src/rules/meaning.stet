// What a scene's clips mean, said without a script. The claims of compile are held to this, so it
// mustn't share that module's code.
import ./scene { Clip, Scene }
import ./script { Action, Cue, Picks, Tick }
import ./world { Id }

// Whether the player has picked the option that the clip waits for, at a choice that they reached.
pub spec fn is_on_branch(scene: Scene, clip: Clip, picks: Picks) -> Bool {
  decreases turn_of(clip)

  option = clip.only_after else return true
  choice = scene.choice_with(option) else return false
  turn_of(choice) < turn_of(clip)
    and picks.get(choice.id) == option
    and is_on_branch(scene, choice, picks)
}

// On one tick, the choices come before the clips that start there.
spec fn turn_of(clip: Clip) -> Int {
  2 * clip.start + if clip.event is :choice(_) { 0 } else { 1 }
}

// Whether the clip does this at that time.
pub spec fn does(clip: Clip, time: Tick, action: Action) -> Bool {
  (starts, ends) = (time == clip.start, time == clip.start + clip.length)
  match clip.event {
    :walk(it) => (starts and action == :change(:set(it.character, :walking)))
      or (ends and action == :change(:set(it.character, :at(it.to))))
    :line(_) => (starts or ends) and action == :mark
    :choice(it) => starts
      and action is :ask(options, default)
      and options == it.options.map(option => option.id)
      and default == it.default
    :switch(it) => starts and action == :change(:set(it.thing, if it.is_on { :on } else { :off }))
    :transfer(it) if it.is_gift => starts and action == :change(:give(it.supply, it.amount))
    :transfer(it) => starts and action == :change(:spend(it.supply, it.amount))
    :hold(it) =>
      (starts and action == :hold) or (ends and not it.lasts_to_end and action == :release)
  }
}

// Whether each branch plays all that its clips do, exactly once and on time, and nothing else.
pub spec fn plays_each_once(cues: [Cue], scene: Scene) -> Bool {
  every picks: Picks {
    every deed: Deed {
      cues.count(cue => is_played(deed, cue, picks))
        == scene.clips.count(clip => is_due(deed, scene, clip, picks))
    }
  }
}

pub data Deed { clip: Id, time: Tick, action: Action }

pub spec fn is_played(deed: Deed, cue: Cue, picks: Picks) -> Bool {
  cue.plays(picks) and cue.clip == deed.clip and cue.time == deed.time and cue.action == deed.action
}

pub spec fn is_due(deed: Deed, scene: Scene, clip: Clip, picks: Picks) -> Bool {
  is_on_branch(scene, clip, picks) and clip.id == deed.clip and does(clip, deed.time, deed.action)
}
