// Facts about how a skip's answers depend on one another.
part of locks

import ../skipping { changes_split }
import ../world { Count }

pub proof fn same_changes(cues: [Cue], a: Picks, b: Picks) {
  require every cue in cues { cue.plays(a) == cue.plays(b) }
  claim changes_in(cues, a) == changes_in(cues, b)

  if not cues.is_empty() { same_changes(cues[..cues.size - 1], a, b) }
}

// Whether these cues can't tell one set of picks from the other.
pub spec fn go_alike(cues: [Cue], a: Picks, b: Picks) -> Bool {
  every cue in cues {
    cue.plays(a) == cue.plays(b) and if cue.action is :ask(_) { a.get(cue.clip) == b.get(cue.clip) }
  }
}

// An answer changes nothing before its choice, and not whether that's asked.
pub proof fn answer_comes_later(script: Script, at: Size, a: Picks, b: Picks) {
  require at < script.cues.size and script.cues[at].action is :ask(_)
  require every id: Id { id == script.cues[at].clip or a.get(id) == b.get(id) }
  claim go_alike(script.cues[..at], a, b) and script.cues[at].plays(a) == script.cues[at].plays(b)
}

pub proof fn way_stays(cues: [Cue], played: Size, start: World, given: Picks, a: Picks, b: Picks) {
  require is_skips_way(cues, played, start, given, a) and go_alike(cues, a, b)
  claim is_skips_way(cues, played, start, given, b)
}

// A need doesn't notice the cues that change other things.
pub proof fn same_for_thing(cues: [Cue], thing: Id, held: Count, a: Picks, b: Picks) {
  require every cue in cues {
    if cue.changes(thing) { cue.plays(a) == cue.plays(b) }
  }

  claim last_setting(thing, changes_in(cues, a)) == last_setting(thing, changes_in(cues, b))
  claim count_after(held, thing, changes_in(cues, a))
    == count_after(held, thing, changes_in(cues, b))

  if not cues.is_empty() { same_for_thing(cues[..cues.size - 1], thing, held, a, b) }
}

// If a cue plays for `a` and not for `b`, it's under a choice that both reach and answer
// differently.
pub proof fn ways_part(script: Script, at: Size, a: Picks, b: Picks) {
  spec cues = script.cues

  require at < cues.size and cues[at].plays(a) and not cues[at].plays(b)

  claim any fork in 0..at {
    parts_at(cues[fork], a, b) and cues[at].is_under(cues[fork].clip)
  }

  decreases at

  prove every i in 0..at {
    if cues[i].plays(a) and not cues[i].plays(b) {
      any fork in 0..i {
        parts_at(cues[fork], a, b) and cues[i].is_under(cues[fork].clip)
      }
    }
  } by {
    ways_part(script, i, a, b)
  }
}

pub spec fn parts_at(cue: Cue, a: Picks, b: Picks) -> Bool {
  cue.action is :ask(_) and cue.plays(a) and cue.plays(b) and a.get(cue.clip) != b.get(cue.clip)
}
