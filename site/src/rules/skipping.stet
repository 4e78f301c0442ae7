// What a skip has to do, and the proof that it ends where watching would.
import ./net { Net, total_given }
import ./script {
  Cue, Picks, Script, State, changes_in, is_asked, is_in_force, lasting_changes, still_held,
}
import ./world { Change, Id, World, count_after, last_setting, leads_to }

// `picks` is the branch that the skip finishes, and `undo` has the temporary changes to end.
pub data SkipList { picks: Picks, changes: Net, undo: List<Id> }

// The list for a skip after `played` cues. `picks` answers the choices that have been asked, and
// `to_come` the rest. Each of those may be a default, a fallback or what the player told the skip.
pub fn skip_list(script: Script, played: Size, picks: Picks, to_come: Picks) -> SkipList {
  require played <= script.cues.size

  spec seen = script.cues[..played]
  spec unseen = script.cues[played..]

  // The player's own answers stand.
  claim every choice: Id {
    result.picks.get(choice)
      == if is_asked(seen, choice) { picks.get(choice) } else { to_come.get(choice) }
  }

  // Nothing is granted again: the list gives no more than the cues that haven't played would,
  // and sets nothing that they don't.
  claim every item: Id {
    result.changes.gain(item) <= total_given(item, changes_in(unseen, result.picks))
  }

  claim net.sums_up(result.changes, changes_in(unseen, result.picks))

  // It undoes each temporary change that has begun and not ended, and no other.
  claim every clip: Id { result.undo.has(clip) == is_in_force(seen, picks, clip) }

  finished = finish_picks(script.cues[..played], picks, to_come)
  SkipList {
    changes: Net.of(lasting_changes(script.cues[played..], finished)),
    undo: still_held(script.cues[..played], picks),
    picks: finished,
  }
}

fn finish_picks(seen: [Cue], picks: Picks, to_come: Picks) -> Picks {
  claim every choice: Id {
    result.get(choice)
      == if is_asked(seen, choice) { picks.get(choice) } else { to_come.get(choice) }
  }

  var finished = to_come
  finished.retain((choice, _) => not is_asked(seen, choice))
  for choice, option in picks {
    if is_asked(seen, choice) { finished[choice] = option }
  }

  finished
}

pub fn SkipList.applied_to(self, state: State) -> State {
  State {
    world: @changes.applied_to(state.world),
    held: state.held.filter(id => not @undo.has(id)),
  }
}

// The state of a player who watches `played` cues and then skips.
pub fn skip(script: Script, played: Size, start: World, picks: Picks, to_come: Picks) -> State {
  require played <= script.cues.size

  spec same_choices = skip_list(script, played, picks, to_come).picks

  // Items, flags, doors and positions are exactly those of someone who watched it all.
  claim result.world == script.watch(start, same_choices).world

  // No temporary change is left in force.
  claim result.held.is_empty()

  list = skip_list(script, played, picks, to_come)
  now = script.watch_until(played, start, picks)
  proof past_is_fixed(script, played, played, picks, list.picks)
  proof changes_split(script.cues, played, list.picks)
  spec before = changes_in(script.cues[..played], picks)
  spec after = changes_in(script.cues[played..], list.picks)
  end = list.applied_to(now)
  proof leads_on(start, before, now.world, after, end.world)
  end
}

// Answers that are still to come can't alter what has already happened.
pub proof fn past_is_fixed(script: Script, played: Size, upto: Size, a: Picks, b: Picks) {
  require upto <= played <= script.cues.size
  require every choice: Id {
    if is_asked(script.cues[..played], choice) { a.get(choice) == b.get(choice) }
  }

  claim changes_in(script.cues[..upto], a) == changes_in(script.cues[..upto], b)

  if upto > 0 { past_is_fixed(script, played, upto - 1, a, b) }
}

pub proof fn changes_split(cues: [Cue], at: Size, picks: Picks) {
  require at <= cues.size
  claim changes_in(cues, picks) == changes_in(cues[..at], picks) + changes_in(cues[at..], picks)

  if at < cues.size { changes_split(cues[..cues.size - 1], at, picks) }
}

pub proof fn leads_on(start: World, first: [Change], middle: World, second: [Change], end: World) {
  require leads_to(start, first, middle) and leads_to(middle, second, end)
  claim leads_to(start, first + second, end)
}
