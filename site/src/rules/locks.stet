// Which answers are locked for a player, and so which ones a skip takes.
import ./net { Net, sums_up }
import ./scene { Need }
import ./script { Cue, Lock, Picks, Question, Script, changes_in, is_asked, lasting_changes }
import ./world { Change, Id, World, count_after, last_setting, leads_to }

part proofs/locks

// Whether a player who had `start` meets the need once the changes have been made.
pub spec fn is_met_after(need: Need, start: World, changes: [Change]) -> Bool {
  match need {
    :switch(it) =>
      ((last_setting(it.thing, changes) else start.setting(it.thing)) == :on) == it.is_on
    :at_least(it) => count_after(start.count(it.supply), it.supply, changes) >= it.amount
  }
}

pub spec fn is_locked(question: Question, option: Id, start: World, changes: [Change]) -> Bool {
  question.need_of(option) is some(need) and not is_met_after(need, start, changes)
}

// Whether the world keeps track of the thing that's needed, as it does of all a scene's cast.
pub spec fn knows(world: World, need: Need) -> Bool {
  match need {
    :switch(it) => world.settings.has(it.thing)
    :at_least(it) => world.counts.has(it.supply)
  }
}

// A need can be judged from any moment on the way. With no changes to come, that's by just what a
// player who has watched so far is holding.
pub proof fn judged_on_the_way(
  need: Need,
  start: World,
  past: [Change],
  now: World,
  rest: [Change],
) {
  require knows(start, need) and leads_to(start, past, now)
  claim is_met_after(need, now, rest) == is_met_after(need, start, past + rest)

  if not rest.is_empty() {
    judged_on_the_way(need, start, past, now, rest[..rest.size - 1])
  }
}

pub fn is_met(need: Need, start: World, since: Net) -> Bool {
  claim every changes: [Change] {
    if sums_up(since, changes) { result == is_met_after(need, start, changes) }
  }

  match need {
    :switch(it) => ((since.settings.get(it.thing) else start.setting(it.thing)) == :on) == it.is_on
    :at_least(it) => since.trade(it.supply).leaves_at_least(start.count(it.supply), it.amount)
  }
}

// The answers that are locked when a choice is asked, for a player who gets there with these picks.
pub fn locks_at(script: Script, choice: Id, start: World, picks: Picks) -> List<Lock> {
  spec cues = script.cues

  claim every at, cue in cues {
    if cue.clip == choice and cue.action is :ask(question) {
      every option in question.options {
        result.any(lock => lock.option == option)
          == is_locked(question, option, start, changes_in(cues[..at], picks))
      }
    }
  }

  // No player ever finds every answer locked.
  claim every cue in cues {
    if cue.clip == choice and cue.action is :ask(question) {
      any option in question.options { not result.any(lock => lock.option == option) }
    }
  }

  asked = script.cues.find_where(cue => cue.asks(choice)) else return []
  :ask(question) = script.cues[asked].action else panic("that cue asks")
  since = Net.of(lasting_changes(script.cues[..asked], picks))
  question.options.filter_map(option => {
    need = try question.need_of(option)
    if is_met(need, start, since) { none } else { Lock { option, need } }
  })
}

// What a skip answers after these changes. `given` is what the player said, if it stopped to ask.
pub spec fn skip_answer(question: Question, given: Id?, start: World, changes: [Change]) -> Id {
  wanted = question.default else given else question.fallback
  if is_locked(question, wanted, start, changes) { question.fallback } else { wanted }
}

// Whether `taken` has a skip's answer to each choice that it reaches after `played` cues. Each is
// judged from all that would have played by then, and not from the moment of the skip.
pub spec fn is_skips_way(
  cues: [Cue],
  played: Size,
  start: World,
  given: Picks,
  taken: Picks,
) -> Bool {
  every at, cue in cues {
    if at >= played and cue.action is :ask(question) and cue.plays(taken) {
      taken.get(cue.clip)
        == skip_answer(question, given.get(cue.clip), start, changes_in(cues[..at], taken))
    }
  }
}

pub spec fn keeps_answers(unseen: [Cue], picks: Picks, taken: Picks) -> Bool {
  every choice: Id {
    if not is_asked(unseen, choice) { taken.get(choice) == picks.get(choice) }
  }
}

// The player's own answers, and a skip's for each choice after the first `played` cues. `given` has
// the player's answers to the choices that it stopped at.
pub fn skip_picks(script: Script, played: Size, start: World, picks: Picks, given: Picks) -> Picks {
  require played <= script.cues.size

  spec cues = script.cues

  claim keeps_answers(cues[played..], picks, result)
  claim is_skips_way(cues, played, start, given, result)

  // This runs at every boundary after every edit, so changes are only summed as far as a need asks.
  var taken = picks, since = Net {}, summed = 0
  for at in played..script.cues.size {
    invariant 0 <= summed <= at and sums_up(since, changes_in(cues[..summed], taken))
    invariant is_skips_way(cues[..at], played, start, given, taken)

    cue = script.cues[at]
    prove if not (cue.action is :ask(_) and cue.plays(taken)) {
      is_skips_way(cues[..at + 1], played, start, given, taken)
    }

    :ask(question) = cue.action else continue
    if not cue.plays(taken) { continue }
    var answer = question.default else given.get(cue.clip) else question.fallback
    if question.need_of(answer) is some(need) {
      since.add_all(lasting_changes(script.cues[summed..at], taken))
      proof changes_split(cues[..at], summed, taken)
      prove sums_up(since, changes_in(cues[..summed], taken) + changes_in(cues[summed..at], taken))
      summed = at
      if not is_met(need, start, since) { answer = question.fallback }
    }

    spec before = taken
    taken[cue.clip] = answer
    proof answer_comes_later(script, at, before, taken)
    proof same_changes(cues[..summed], before, taken)
    proof way_stays(cues[..at], played, start, given, before, taken)
  }

  taken
}
