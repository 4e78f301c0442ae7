// The steps of the proof that every branch is found, and facts about the cues that a way plays.
part of branches

spec fn adds_pick(picks: Picks, choice: Id, option: Id, next: Picks) -> Bool {
  every id: Id {
    next.get(id) == if id == choice { some(option) } else { picks.get(id) }
  }
}

spec fn is_fork(picks: Picks, question: Cue, options: [Id], next: Picks) -> Bool {
  if not question.plays(picks) { return identical(next, picks) }
  any option in options { adds_pick(picks, question.clip, option, next) }
}

spec fn has_every_fork(picks: Picks, question: Cue, options: [Id], found: [Picks]) -> Bool {
  if not question.plays(picks) {
    return any next in found { identical(next, picks) }
  }

  every option in options {
    any next in found { adds_pick(picks, question.clip, option, next) }
  }
}

// No earlier cue depends on a new answer, so adding one leaves the way so far as it was.
proof fn fork_is_way(script: Script, at: Size, options: [Id], picks: Picks, next: Picks) {
  require at < script.cues.size
    and script.cues[at].action is :ask(Question { options: offered, .. })
    and offered == options
  require is_way(script.cues[..at], picks) and is_fork(picks, script.cues[at], options, next)
  claim is_way(script.cues[..at + 1], next)
}

proof fn some_fork_follows(
  picks: Picks,
  question: Cue,
  options: [Id],
  found: [Picks],
  sheet: SpecMap<Id, Id>,
) {
  require has_every_fork(picks, question, options, found) and follows(picks, sheet)
  require sheet.get(question.clip) is some(option) and options.has(option)
  claim any next in found { follows(next, sheet) }
}

pub spec fn agrees_before(cues: [Cue], at: Size, way: Picks, taken: Picks) -> Bool {
  every i, cue in cues {
    if i < at and cue.action is :ask(_) and way.has(cue.clip) {
      way.get(cue.clip) == taken.get(cue.clip)
    }
  }
}

// Two ways play the same cues until they answer a choice differently.
pub proof fn ways_play_alike(script: Script, at: Size, a: Picks, b: Picks) {
  require at <= script.cues.size and is_way(script.cues, a) and is_way(script.cues, b)
  require every i, cue in script.cues {
    if i < at and cue.action is :ask(_) and a.has(cue.clip) and b.has(cue.clip) {
      a.get(cue.clip) == b.get(cue.clip)
    }
  }

  claim every i, cue in script.cues {
    if i <= at { cue.plays(a) == cue.plays(b) }
  }

  if at > 0 { ways_play_alike(script, at - 1, a, b) }
}

// Answers to choices that are never reached play no cues.
pub proof fn plays_as_taken(script: Script, at: Size, way: Picks, taken: Picks) {
  require at <= script.cues.size and is_way(script.cues, way)
  require agrees_before(script.cues, at, way, taken)
  claim every i, cue in script.cues {
    if i <= at { cue.plays(way) == cue.plays(taken) }
  }

  if at > 0 { plays_as_taken(script, at - 1, way, taken) }
}
