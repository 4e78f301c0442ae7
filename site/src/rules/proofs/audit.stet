// The proof that a skip's guesses can't change the ending. It starts from any way that the player
// could have gone, and changes that to the skip's own way, one choice at a time from the earliest.
// The skip's way reaches each choice that's changed, so none is marked, and the ending stays put.
part of audit

import ../branches {
  agrees_before, answers_all, follows, matters, plays_as_taken, shows_stakes, ways_play_alike,
}
import ../net { have_same_effect, sums_up }
import ../script { Cue }

// `taken` has the skip's answers.
proof fn guesses_are_harmless(audit: Audit, played: Size, picks: Picks, taken: Picks, way: Picks) {
  spec cues = audit.script.cues

  require played <= cues.size and audit.could_go_on_as(played, picks, way)
  require every cue in cues[..played] {
    if cue.action is :ask(_) { taken.get(cue.clip) == picks.get(cue.clip) }
  }

  require is_skips_way(cues, played, audit.start, audit.answers, taken)
  require every cue in cues[played..] {
    if audit.missing.has(cue.clip) and cue.plays(taken) {
      audit.answers.get(cue.clip) == taken.get(cue.clip)
    }
  }

  claim end_alike(changes_in(cues, way), changes_in(cues, taken))

  spec sheet = filled_in(cues, taken).union(SpecMap.of(way))
  prove answers_all(cues, sheet)
  prove every branch in audit.branches {
    if follows(branch.picks, sheet) { end_alike(changes_in(cues, way), changes_in(cues, taken)) }
  } by {
    ways_play_alike(audit.script, cues.size, way, branch.picks)
    same_changes(cues, way, branch.picks)
    prove every choice: Id { branch.picks.get(choice) == way.get(choice) }
    prove every at in played..cues.size {
      if cues[at].action is :ask(_) {
        taken.get(cues[at].clip) == filled_in(cues, taken).get(cues[at].clip)
      }
    }

    prove differs_harmlessly(audit, played, branch.picks, taken)
    ends_as_taken(audit, played, branch, taken)
  }
}

// A sheet that has the skip's answers, and the fallback wherever those have none of the options.
spec fn filled_in(cues: [Cue], taken: Picks) -> SpecMap<Id, Id> {
  last = cues.last() else return SpecMap<Id, Id>()
  before = filled_in(cues[..cues.size - 1], taken)
  :ask(question) = last.action else return before
  option = taken.get(last.clip) else question.fallback
  before.with_entry(
    last.clip,
    if question.options.has(option) { option } else { question.fallback },
  )
}

// From `at` on, the way differs from the skip only where the choice doesn't matter, or where the
// skip doesn't reach it.
spec fn differs_harmlessly(audit: Audit, at: Size, way: Picks, taken: Picks) -> Bool {
  every i, cue in audit.script.cues {
    if i >= at and cue.action is :ask(_) {
      taken.get(cue.clip) == filled_in(audit.script.cues, taken).get(cue.clip)
        and if way.has(cue.clip) and way.get(cue.clip) != taken.get(cue.clip) and cue.plays(taken) {
          not matters(audit.branches, cue.clip)
        }
    }
  }
}

proof fn ends_as_taken(audit: Audit, at: Size, branch: Branch, taken: Picks) {
  spec cues = audit.script.cues

  require at <= cues.size and any it in audit.branches { identical(it, branch) }
  require agrees_before(cues, at, branch.picks, taken)
  require differs_harmlessly(audit, at, branch.picks, taken)

  claim sums_up(branch.changes, changes_in(cues, taken))

  decreases cues.size - at

  plays_as_taken(audit.script, at, branch.picks, taken)
  if at == cues.size {
    same_changes(cues, branch.picks, taken)
    return
  }

  spec choice = cues[at].clip
  if cues[at].action is :ask(_)
      and branch.picks.has(choice)
      and branch.picks.get(choice) != taken.get(choice) {
    // This is the branch's own way, but with the skip's answer here, and at any choice that's new.
    spec sheet =
      filled_in(cues, taken).union(SpecMap.of(branch.picks)).with_entry(choice, taken[choice])
    prove answers_all(cues, sheet)
    prove every next in audit.branches {
      if follows(next.picks, sheet) { sums_up(branch.changes, changes_in(cues, taken)) }
    } by {
      ways_play_alike(audit.script, at, branch.picks, next.picks)

      // The two branches differ only at this choice, so different endings would have marked it.
      prove not matters(audit.branches, choice)
      prove not shows_stakes(choice, branch, next)
      prove have_same_effect(branch.changes, next.changes)
      prove agrees_before(cues, at + 1, next.picks, taken)
      ends_as_taken(audit, at + 1, next, taken)
    }
  } else {
    ends_as_taken(audit, at + 1, branch, taken)
  }
}

proof fn same_changes(cues: [Cue], a: Picks, b: Picks) {
  require every cue in cues { cue.plays(a) == cue.plays(b) }
  claim changes_in(cues, a) == changes_in(cues, b)

  if not cues.is_empty() { same_changes(cues[..cues.size - 1], a, b) }
}
