// The proof that a skip's guesses can't change the ending. It starts from any way that the player
// could have gone, and changes that to the skip's own way, one choice at a time from the earliest.
// The skip's way reaches each choice that's changed, so none is marked, and the ending stays put.
part of audit

import ../branches {
  agrees_before, answers_all, follows, matters, plays_as_taken, shows_stakes, sways,
  ways_play_alike,
}
import ../locks { is_met_after, parts_at, same_changes, same_for_thing, ways_part }
import ../net { have_same_effect }
import ../scene { Need }
import ../script { Cue }

// `taken` has the skip's answers.
proof fn guesses_are_harmless(audit: Audit, played: Size, picks: Picks, taken: Picks, way: Picks) {
  spec cues = audit.script.cues

  require played <= cues.size and audit.could_go_on_as(played, picks, way)
  require goes_through(audit, played, picks, taken)

  claim end_alike(changes_in(cues, way), changes_in(cues, taken), audit.script.limits)

  parts_only_at_guesses(audit, played, picks, taken, way, cues.size)
  fills_in(audit.script, cues.size, taken)
  spec skips_sheet = filled_in(cues, taken)
  spec sheet = skips_sheet.union(SpecMap.of(way))
  prove answers_all(cues, sheet)

  prove every branch in audit.branches {
    if follows(branch.picks, sheet) {
      end_alike(changes_in(cues, way), changes_in(cues, taken), audit.script.limits)
    }
  } by {
    ways_play_alike(audit.script, cues.size, way, branch.picks)
    ends_as_taken(audit, played, branch, taken, skips_sheet)
  }
}

// Whether `taken` has the answers of a skip that doesn't stop.
spec fn goes_through(audit: Audit, played: Size, picks: Picks, taken: Picks) -> Bool {
  is_skips_way(audit.script.cues, played, audit.start, audit.answers, taken)
    and every at, cue in audit.script.cues {
      if cue.action is :ask(_) {
        if at < played {
          taken.get(cue.clip) == picks.get(cue.clip)
        } else if audit.marks.has(cue.clip) and cue.plays(taken) {
          audit.answers.get(cue.clip) == taken.get(cue.clip)
        }
      }
    }
}

// An unmarked choice changes nothing that's needed later, so the way and the skip find the same
// defaults locked. They can only part at a choice that the skip guesses at.
proof fn parts_only_at_guesses(
  audit: Audit,
  played: Size,
  picks: Picks,
  taken: Picks,
  way: Picks,
  end: Size,
) {
  spec cues = audit.script.cues

  require end <= cues.size and audit.could_go_on_as(played, picks, way)
  require goes_through(audit, played, picks, taken)

  claim every at in 0..end {
    if parts_at(cues[at], way, taken) {
      not matters(audit.branches, cues[at].clip, audit.script.limits)
        and not sways(cues, cues[at].clip)
    }
  }

  if end == 0 { return }
  spec last = end - 1
  parts_only_at_guesses(audit, played, picks, taken, way, last)

  // At a choice with no default, a mark would have made the skip stop, or keep to the player's
  // answer.
  if last >= played and parts_at(cues[last], way, taken) and cues[last].action is :ask(question) {
    if question.default is some(default) {
      if question.need_of(default) is some(need) {
        meets_alike(audit.script, last, need, audit.start, way, taken)
      }
    }
  }
}

proof fn meets_alike(script: Script, end: Size, need: Need, start: World, a: Picks, b: Picks) {
  spec cues = script.cues

  require end < cues.size and cues[end].needs(need.subject())
  require every at in 0..end {
    if parts_at(cues[at], a, b) { not sways(cues, cues[at].clip) }
  }

  claim is_met_after(need, start, changes_in(cues[..end], a))
    == is_met_after(need, start, changes_in(cues[..end], b))

  prove every at in 0..end {
    if cues[at].changes(need.subject()) { cues[at].plays(a) == cues[at].plays(b) }
  } by {
    if cues[at].plays(a) and not cues[at].plays(b) { ways_part(script, at, a, b) }
    if cues[at].plays(b) and not cues[at].plays(a) { ways_part(script, at, b, a) }
  }

  same_for_thing(cues[..end], need.subject(), start.count(need.subject()), a, b)
}

// A sheet that has the skip's answers, and the fallback wherever those have none of the options.
spec fn filled_in(cues: [Cue], taken: Picks) -> SpecMap<Id, Id> {
  last = cues.last() else return SpecMap<Id, Id>()
  before = filled_in(cues[..cues.size - 1], taken)
  :ask(question) = last.action else return before
  option = taken.get(last.clip) else question.fallback
  before.with_entry(
    last.clip,
    if question.options.has(option) { option } else { question.fallback },
  )
}

proof fn fills_in(script: Script, end: Size, taken: Picks) {
  require end <= script.cues.size

  spec sheet = filled_in(script.cues[..end], taken)

  claim every at in 0..end {
    if script.cues[at].action is :ask(question) {
      sheet.get(script.cues[at].clip) is some(filled)
        and question.options.has(filled)
        and if taken.get(script.cues[at].clip) is some(option) and question.options.has(option) {
          filled == option
        }
    }
  }

  if end > 0 { fills_in(script, end - 1, taken) }
}

// From `at` on, `skips_sheet` has the skip's answers, and the way differs from those only where
// the choice doesn't matter, or where the skip doesn't reach it.
spec fn differs_harmlessly(
  audit: Audit,
  at: Size,
  way: Picks,
  taken: Picks,
  skips_sheet: SpecMap<Id, Id>,
) -> Bool {
  every i, cue in audit.script.cues {
    if i >= at and cue.action is :ask(_) and cue.plays(taken) {
      taken.get(cue.clip) == skips_sheet.get(cue.clip)
        and if way.has(cue.clip) and way.get(cue.clip) != taken.get(cue.clip) {
          not matters(audit.branches, cue.clip, audit.script.limits)
        }
    }
  }
}

proof fn ends_as_taken(
  audit: Audit,
  at: Size,
  branch: Branch,
  taken: Picks,
  skips_sheet: SpecMap<Id, Id>,
) {
  spec cues = audit.script.cues
  spec limits = audit.script.limits

  require at <= cues.size and any it in audit.branches { identical(it, branch) }
  require agrees_before(cues, at, branch.picks, taken)
  require answers_all(cues, skips_sheet)
    and differs_harmlessly(audit, at, branch.picks, taken, skips_sheet)

  claim end_alike(changes_in(cues, branch.picks), changes_in(cues, taken), limits)

  decreases cues.size - at

  plays_as_taken(audit.script, at, branch.picks, taken)
  if at == cues.size {
    same_changes(cues, branch.picks, taken)
    return
  }

  spec choice = cues[at].clip
  if cues[at].action is :ask(_)
      and branch.picks.has(choice)
      and branch.picks.get(choice) != taken.get(choice) {
    // This is the branch's own way, but with the skip's answer here, and at any choice that's new.
    spec sheet = skips_sheet.union(SpecMap.of(branch.picks)).with_entry(choice, taken[choice])
    prove every next in audit.branches {
      if follows(next.picks, sheet) {
        end_alike(changes_in(cues, branch.picks), changes_in(cues, taken), limits)
      }
    } by {
      ways_play_alike(audit.script, at, branch.picks, next.picks)

      // The two branches differ only at this choice, so different endings would have marked it.
      prove not matters(audit.branches, choice, limits)
      prove not shows_stakes(choice, branch, next, limits)
      prove have_same_effect(branch.changes, next.changes, limits)
      ends_as_taken(audit, at + 1, next, taken, skips_sheet)
    }
  } else {
    ends_as_taken(audit, at + 1, branch, taken, skips_sheet)
  }
}
