// What's true of each outcome once the cues before `end` have been gone through.
part of outcomes

import ../locks { answer_comes_later, skip_answer }
import ../world { Change }

spec fn is_right_until(script: Script, played: Size, end: Size, picks: Picks, it: Outcome) -> Bool {
  require played <= end <= script.cues.size

  so_far = script.cues[played..end]
  keeps_answers(script.cues[played..], picks, it.picks)
    and sums_up(it.changes, changes_in(so_far, it.picks))
    and every now: World {
      if it.when.includes(now) and now.is_within(script.limits) {
        is_skips_way(so_far, 0, now, Picks(), it.picks)
      }
    }
}

// Whether `piece` is for some of the outcome's players, and adds the answer that their skip takes.
spec fn is_piece(
  whole: Outcome,
  cue: Cue,
  question: Question,
  limits: Limits,
  piece: Outcome,
) -> Bool {
  if not cue.plays(whole.picks) { return identical(piece, whole) }
  identical(piece.changes, whole.changes)
    and (every id: Id { id == cue.clip or piece.picks.get(id) == whole.picks.get(id) })
    and every now: World {
      if piece.when.includes(now) {
        whole.when.includes(now) and every changes: [Change] {
          if sums_up(whole.changes, changes) and now.is_within(limits) {
            piece.picks.get(cue.clip) == skip_answer(question, none, now, changes)
          }
        }
      }
    }
}

// Whether `next` is the outcome once a cue that asks nothing has had its turn.
spec fn is_after(it: Outcome, cue: Cue, next: Outcome) -> Bool {
  identical(next.when, it.when) and identical(next.picks, it.picks) and every changes: [Change] {
    if sums_up(it.changes, changes) {
      if cue.action is :change(change) and cue.plays(it.picks) {
        sums_up(next.changes, changes + [change])
      } else {
        sums_up(next.changes, changes)
      }
    }
  }
}

proof fn piece_is_right(
  script: Script,
  played: Size,
  at: Size,
  picks: Picks,
  question: Question,
  whole: Outcome,
  piece: Outcome,
) {
  require played <= at < script.cues.size and script.cues[at].action == :ask(question)
  require is_right_until(script, played, at, picks, whole)
  require is_piece(whole, script.cues[at], question, script.limits, piece)
  claim is_right_until(script, played, at + 1, picks, piece)

  answer_comes_later(script, at, whole.picks, piece.picks)
}

proof fn next_is_right(
  script: Script,
  played: Size,
  at: Size,
  picks: Picks,
  it: Outcome,
  next: Outcome,
) {
  require played <= at < script.cues.size and script.cues[at].action is not :ask(_)
  require is_right_until(script, played, at, picks, it) and is_after(it, script.cues[at], next)
  claim is_right_until(script, played, at + 1, picks, next)
}
