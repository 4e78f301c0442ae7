// Every way that a skip can go, for a game whose player may have anything as they skip.
import ./branches { with_pick }
import ./locks { is_skips_way, keeps_answers }
import ./net { Net, sums_up }
import ./players { Players }
import ./scene { Need }
import ./script { Cue, Picks, Question, Script, changes_in }
import ./world { Id, World }

// `when` is about what a player has at the moment of the skip, and `changes` is what's left to do.
pub data Outcome { when: Players, picks: Picks, changes: Net }

// The outcomes of a skip after `played` cues, in the order of their branches.
pub fn outcomes(script: Script, played: Size, picks: Picks) -> List<Outcome> {
  require played <= script.cues.size

  spec unseen = script.cues[played..]

  // Whatever a player has, exactly one outcome is theirs, and it answers as their skip should.
  claim every now: World { result.count(it => it.when.includes(now)) == 1 }
  claim every it in result {
    every now: World {
      if it.when.includes(now) { is_skips_way(unseen, 0, now, Picks(), it.picks) }
    }
  }

  claim every it in result {
    keeps_answers(unseen, picks, it.picks) and sums_up(it.changes, changes_in(unseen, it.picks))
  }

  var found: List<Outcome> = [Outcome { when: Players {}, picks, changes: Net {} }]
  for cue in script.cues[played..] {
    if cue.action is :ask(question) { found = found.flat_map(it => split(it, cue, question)) }
    if cue.action is :change(change) {
      for edit it in found {
        if cue.plays(it.picks) { it.changes.add(change) }
      }
    }
  }

  found
}

// Parts the players who can take the default from those who have to fall back.
fn split(outcome: Outcome, cue: Cue, question: Question) -> List<Outcome> {
  if not cue.plays(outcome.picks) { return [outcome] }
  wanted = question.default else question.fallback
  need = question.need_of(wanted) else return [outcome.answering(cue.clip, wanted)]

  able = outcome.answering(cue.clip, wanted).only_for(need, true)
  unable = outcome.answering(cue.clip, question.fallback).only_for(need, false)
  first = question.options.first_where(option => option == wanted or option == question.fallback)
  if first == wanted { able + unable } else { unable + able }
}

fn Outcome.answering(self, choice: Id, option: Id) -> Outcome {
  Outcome { ..self, picks: with_pick(@picks, choice, option) }
}

// The outcome for those of its players who meet the need, or those who don't, if there are any.
fn Outcome.only_for(take self, need: Need, must_meet: Bool) -> List<Outcome> {
  when = @when.narrowed(need, @changes, must_meet) else return []
  [Outcome { ..self, when }]
}
