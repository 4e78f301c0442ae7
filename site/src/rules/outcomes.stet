// Every way that a skip can go, for a game whose player may have anything within the limits.
import ./branches { with_pick }
import ./locks { is_skips_way, judged_on_the_way, keeps_answers, knows }
import ./net { Net, sums_up }
import ./players { Players }
import ./scene { Need }
import ./script { Cue, Picks, Question, Script, changes_in }
import ./skipping { changes_split, leads_on, past_is_fixed }
import ./world { Id, Limits, World, leads_to }

part proofs/outcomes

// `when` is about what a player has at the moment of the skip, and `changes` is what's left to do.
pub data Outcome { when: Players, picks: Picks, changes: Net }

// The outcomes of a skip after `played` cues, in the order of their branches.
pub fn outcomes(script: Script, played: Size, picks: Picks) -> List<Outcome> {
  require played <= script.cues.size

  spec unseen = script.cues[played..]

  // Whatever a player has, exactly one outcome is theirs. If they're within the limits, it answers
  // as their skip should.
  claim every now: World { result.count(it => it.when.includes(now)) == 1 }
  claim every it in result {
    every now: World {
      if it.when.includes(now) and now.is_within(script.limits) {
        is_skips_way(unseen, 0, now, Picks(), it.picks)
      }
    }
  }

  claim every it in result {
    keeps_answers(unseen, picks, it.picks) and sums_up(it.changes, changes_in(unseen, it.picks))
  }

  var found: List<Outcome> = [Outcome { when: Players {}, picks, changes: Net {} }]
  for at in played..script.cues.size {
    invariant every it in found { is_right_until(script, played, at, picks, it) }

    cue = script.cues[at]
    spec before = found
    if cue.action is :ask(question) {
      found = split_all(found, cue, question, script.limits)
      prove every piece in found { is_right_until(script, played, at + 1, picks, piece) } by {
        prove every it in before {
          if is_piece(it, cue, question, script.limits, piece) {
            is_right_until(script, played, at + 1, picks, piece)
          }
        } by {
          piece_is_right(script, played, at, picks, question, it, piece)
        }
      }
    } else {
      play_in_all(edit found, cue)
      prove every i, next in found { is_right_until(script, played, at + 1, picks, next) } by {
        next_is_right(script, played, at, picks, before[i], next)
      }
    }
  }

  found
}

// A game judges needs from what a player has as they skip, which is `now`. That gives the answers,
// and the ending, of someone who arrived with `start` and watched.
pub proof fn same_as_watching(
  script: Script,
  played: Size,
  start: World,
  picks: Picks,
  now: World,
  taken: Picks,
) {
  spec cues = script.cues

  require played <= cues.size and leads_to(start, changes_in(cues[..played], picks), now)
  require keeps_answers(cues[played..], picks, taken)
    and is_skips_way(cues[played..], 0, now, Picks(), taken)
  require every cue in cues {
    if cue.action is :ask(question) {
      every lock in question.locks { knows(start, lock.need) }
    }
  }

  claim is_skips_way(cues, played, start, Picks(), taken)
  claim every end: World {
    if leads_to(now, changes_in(cues[played..], taken), end) {
      leads_to(start, changes_in(cues, taken), end)
    }
  }

  past_is_fixed(script, played, played, picks, taken)
  spec past = changes_in(cues[..played], taken)
  prove every at in played..cues.size {
    if cues[at].action is :ask(question) and cues[at].plays(taken) {
      taken.get(cues[at].clip) == skip_answer(question, none, start, changes_in(cues[..at], taken))
    }
  } by {
    changes_split(cues[..at], played, taken)
    if cues[at].action is :ask(asked)
        and asked.need_of(asked.default else asked.fallback) is some(need) {
      judged_on_the_way(need, start, past, now, changes_in(cues[played..][..at - played], taken))
    }
  }

  prove every end: World {
    if leads_to(now, changes_in(cues[played..], taken), end) {
      leads_to(start, changes_in(cues, taken), end)
    }
  } by {
    leads_on(start, past, now, changes_in(cues[played..], taken), end)
  }
}

fn play_in_all(edit found: List<Outcome>, cue: Cue) {
  claim found.size == old found.size
    and every i, next in found { is_after((old found)[i], cue, next) }
  claim every now: World {
    found.count(it => it.when.includes(now)) == (old found).count(it => it.when.includes(now))
  }

  :change(change) = cue.action else return
  for edit it in found {
    if cue.plays(it.picks) { it.changes.add(change) }
  }
}

fn split_all(found: [Outcome], cue: Cue, question: Question, limits: Limits) -> List<Outcome> {
  claim every piece in result {
    any it in found { is_piece(it, cue, question, limits, piece) }
  }

  claim every now: World {
    result.count(it => it.when.includes(now)) == found.count(it => it.when.includes(now))
  }

  found.flat_map(it => split(it, cue, question, limits))
}

// Parts the players who can take the default from those who have to fall back.
fn split(outcome: Outcome, cue: Cue, question: Question, limits: Limits) -> List<Outcome> {
  claim every piece in result { is_piece(outcome, cue, question, limits, piece) }
  claim every now: World {
    result.count(it => it.when.includes(now)) == if outcome.when.includes(now) { 1 } else { 0 }
  }

  if not cue.plays(outcome.picks) { return [outcome] }
  wanted = question.default else question.fallback
  need = question.need_of(wanted) else return [outcome.answering(cue.clip, wanted)]

  able = outcome.answering(cue.clip, wanted).only_for(need, limits, true)
  unable = outcome.answering(cue.clip, question.fallback).only_for(need, limits, false)
  first = question.options.first_where(option => option == wanted or option == question.fallback)
  if first == wanted { able + unable } else { unable + able }
}

fn Outcome.answering(self, choice: Id, option: Id) -> Outcome {
  Outcome { ..self, picks: with_pick(@picks, choice, option) }
}

// The outcome for those of its players who meet the need, or those who don't, if there are any.
fn Outcome.only_for(take self, need: Need, limits: Limits, must_meet: Bool) -> List<Outcome> {
  when = @when.narrowed(need, @changes, limits, must_meet) else return []
  [Outcome { ..self, when }]
}
