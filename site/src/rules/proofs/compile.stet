// What's true of the cues before they're sorted, once the clips in `done` have been compiled.
part of compile

import ../meaning { Deed, is_due, is_played, stands_for, step_of }

spec fn counts_match(timed: [(Phase, Cue)], scene: Scene, done: [Clip]) -> Bool {
  every picks: Picks {
    every deed: Deed {
      timed.count(pair => is_played(deed, pair.1, picks))
        == done.count(clip => is_due(deed, scene, clip, picks))
    }
  }
}

spec fn come_from(timed: [(Phase, Cue)], scene: Scene, done: [Clip]) -> Bool {
  (every pair in timed {
    any clip in done { stands_for(pair.1, scene, clip) and is_from(pair, clip) }
  })
    and every clip in done {
      any pair in timed { stands_for(pair.1, scene, clip) }
    }
}

spec fn keep_clip_order(timed: [(Phase, Cue)], done: [Clip]) -> Bool {
  every later in 0..timed.size {
    every at in 0..later { was_added_before(timed[at], timed[later], done) }
  }
}

spec fn is_from(pair: (Phase, Cue), clip: Clip) -> Bool {
  pair.1.clip == clip.id and Int(pair.0) == step_of(clip, pair.1.time)
}

spec fn was_added_before(first: (Phase, Cue), second: (Phase, Cue), clips: [Clip]) -> Bool {
  any i in 0..clips.size {
    is_from(first, clips[i]) and any j in 0..clips.size {
      is_from(second, clips[j]) and (i, first.1.time) < (j, second.1.time)
    }
  }
}
