// The ways through a script, and the choices that a skip can't answer by itself.
import ./net { Net, have_same_effect, sums_up }
import ./script { Cue, Picks, Question, Script, changes_in, is_asked, lasting_changes }
import ./world { Id, Limits }

part proofs/branches

// Every branch is checked after every edit, so a scene can't have more than this.
pub const max_branches = 64

// Whether `picks` has one of the options for each choice that it reaches, and no other answers.
pub spec fn is_way(cues: [Cue], picks: Picks) -> Bool {
  (every choice: Id {
    if picks.has(choice) { is_asked(cues, choice) }
  })
    and every cue in cues {
      if cue.action is :ask(Question { options, .. }) {
        picks.has(cue.clip) == cue.plays(picks)
          and if picks.get(cue.clip) is some(option) { options.has(option) }
      }
    }
}

// Whether a sheet has one of the options for every choice, even one that it never reaches.
pub spec fn answers_all(cues: [Cue], sheet: SpecMap<Id, Id>) -> Bool {
  every cue in cues {
    if cue.action is :ask(Question { options, .. }) {
      sheet.get(cue.clip) is some(option) and options.has(option)
    }
  }
}

// Whether each of the answers in `picks` is the sheet's.
pub spec fn follows(picks: Picks, sheet: SpecMap<Id, Id>) -> Bool {
  every choice: Id {
    if picks.has(choice) { sheet.get(choice) == picks.get(choice) }
  }
}

// The answers on each way through the script, or none if there are too many ways.
pub fn all_picks(script: Script) -> List<Picks>? {
  // No branch is made up.
  claim if result is some(ways) {
    every picks in ways { is_way(script.cues, picks) }
  }

  // None is missed, however the choices are answered.
  claim if result is some(ways) {
    every sheet: SpecMap<Id, Id> {
      if answers_all(script.cues, sheet) {
        any picks in ways { follows(picks, sheet) }
      }
    }
  }

  var found: List<Picks> = [Map()]
  for done, cue in script.cues {
    invariant every picks in found { is_way(script.cues[..done], picks) }
    invariant every sheet: SpecMap<Id, Id> {
      if answers_all(script.cues, sheet) {
        any picks in found { follows(picks, sheet) }
      }
    }

    :ask(Question { options, .. }) = cue.action else continue
    spec before = found
    found = fork_all(found, cue, options)
    prove every next in found { is_way(script.cues[..done + 1], next) } by {
      prove every picks in before {
        if is_fork(picks, cue, options, next) { is_way(script.cues[..done + 1], next) }
      } by {
        fork_is_way(script, done, options, picks, next)
      }
    }

    prove every sheet: SpecMap<Id, Id> {
      if answers_all(script.cues, sheet) {
        any picks in found { follows(picks, sheet) }
      }
    } by {
      prove every picks in before {
        if follows(picks, sheet) {
          any next in found { follows(next, sheet) }
        }
      } by {
        some_fork_follows(picks, cue, options, found, sheet)
      }
    }

    if found.size > max_branches { return none }
  }

  found
}

fn fork_all(found: [Picks], question: Cue, options: [Id]) -> List<Picks> {
  claim every next in result {
    any picks in found { is_fork(picks, question, options, next) }
  }

  claim every picks in found { has_every_fork(picks, question, options, result) }

  found.flat_map(picks => forks(picks, question, options))
}

fn forks(picks: Picks, question: Cue, options: [Id]) -> List<Picks> {
  claim every next in result { is_fork(picks, question, options, next) }
  claim has_every_fork(picks, question, options, result)

  if not question.plays(picks) { return [picks] }
  options.map(option => with_pick(picks, question.clip, option))
}

pub fn with_pick(take picks: Picks, choice: Id, option: Id) -> Picks {
  picks[choice] = option
  picks
}

// The branch that has the `wanted` answers where it can, and the first option everywhere else.
pub fn settle_picks(script: Script, wanted: Picks) -> Picks {
  claim is_way(script.cues, result)
  claim every cue in script.cues {
    if cue.action is :ask(Question { options, .. })
        and result.has(cue.clip)
        and wanted.get(cue.clip) is some(option)
        and options.has(option) {
      result.get(cue.clip) == option
    }
  }

  var picks = Picks()
  for done, cue in script.cues {
    :ask(Question { options, .. }) = cue.action else continue
    if not cue.plays(picks) { continue }
    spec before = picks
    liked = options.first_where(option => wanted.get(cue.clip) == option)
    picks[cue.clip] = liked else options.first() else continue
    proof fork_is_way(script, done, options, before, picks)
  }

  picks
}

// A branch has its changes and not an ending, since players arrive with different things. A toll
// matters even if the scene's own player has nothing to pay it with.
pub data Branch { picks: Picks, changes: Net }

pub fn Branch.of(script: Script, picks: Picks) -> Branch {
  Branch { picks, changes: Net.of(lasting_changes(script.cues, picks)) }
}

// Whether these are all the ways through the cues, each with the changes that it makes.
pub spec fn are_all_branches(cues: [Cue], branches: [Branch]) -> Bool {
  (every it in branches {
    is_way(cues, it.picks) and sums_up(it.changes, changes_in(cues, it.picks))
  })
    and every sheet: SpecMap<Id, Id> {
      if answers_all(cues, sheet) {
        any it in branches { follows(it.picks, sheet) }
      }
    }
}

// Two branches that end differently for some player, though they disagree on only one choice.
pub data Fork { one: Branch, other: Branch }

// Whether the two branches show that the answer to `choice` alone can change the ending.
pub spec fn shows_stakes(choice: Id, one: Branch, other: Branch, limits: Limits) -> Bool {
  not have_same_effect(one.changes, other.changes, limits)
    and one.picks.has(choice)
    and other.picks.has(choice)
    and every id: Id {
      if one.picks.has(id) and other.picks.has(id) {
        (one.picks[id] != other.picks[id]) == (id == choice)
      }
    }
}

pub spec fn matters(branches: [Branch], choice: Id, limits: Limits) -> Bool {
  any one in branches {
    any other in branches { shows_stakes(choice, one, other, limits) }
  }
}

// Shows that the answer to a choice can change how the scene ends, if it can.
pub fn deciding_fork(branches: [Branch], choice: Id, limits: Limits) -> Fork? {
  claim (result is not none) == matters(branches, choice, limits)
  claim if result is some(fork) { shows_stakes(choice, fork.one, fork.other, limits) }

  for one in branches {
    for other in branches {
      if is_decided_by(choice, one, other, limits) { return Fork { one, other } }
    }
  }

  none
}

fn is_decided_by(choice: Id, one: Branch, other: Branch, limits: Limits) -> Bool {
  claim result == shows_stakes(choice, one, other, limits)

  one.picks.has(choice)
    and other.picks.has(choice)
    and one.picks.all((asked, option) => agrees(other.picks, asked, option) == (asked != choice))
    and not one.changes.acts_like(other.changes, limits)
}

fn agrees(picks: Picks, choice: Id, option: Id) -> Bool {
  (picks.get(choice) else option) == option
}

pub spec fn lacks_default(cues: [Cue], choice: Id) -> Bool {
  any cue in cues {
    cue.clip == choice and cue.action is :ask(Question { default: none, .. })
  }
}

// Whether a cue on one of the choice's branches changes a thing that's needed at a later choice.
pub spec fn sways(cues: [Cue], choice: Id) -> Bool {
  any at, cue in cues {
    cue.is_under(choice)
      and cue.action is :change(change)
      and any later in at..cues.size { cues[later].needs(change.subject()) }
  }
}

// A clip that changes a thing, and a later choice at which that's needed.
pub data Sway { clip: Id, thing: Id, needed_at: Id }

fn first_sway(cues: [Cue], choice: Id) -> Sway? {
  claim (result is not none) == sways(cues, choice)

  for at, cue in cues {
    :change(change) = cue.action else continue
    if not cue.is_under(choice) { continue }
    if cues[at..].first_where(later => later.needs(change.subject())) is some(later) {
      return Sway { clip: cue.clip, thing: change.subject(), needed_at: later.clip }
    }
  }

  none
}

// Why a skip can't guess at a choice. It has at least one of the two reasons.
pub data Mark { fork: Fork?, sway: Sway? }

pub spec fn is_marked(script: Script, branches: [Branch], choice: Id) -> Bool {
  lacks_default(script.cues, choice)
    and (matters(branches, choice, script.limits) or sways(script.cues, choice))
}

// Marks each choice that has no default although it can change the ending, or what's locked later.
pub fn find_marks(script: Script, branches: [Branch]) -> Map<Id, Mark> {
  claim every choice: Id { result.has(choice) == is_marked(script, branches, choice) }

  var marks = Map<Id, Mark>()
  for done, cue in script.cues {
    invariant every choice: Id {
      marks.has(choice)
        == (lacks_default(script.cues[..done], choice)
          and (matters(branches, choice, script.limits) or sways(script.cues, choice)))
    }

    :ask(Question { default: none, .. }) = cue.action else continue
    fork = deciding_fork(branches, cue.clip, script.limits)
    sway = first_sway(script.cues, cue.clip)
    if fork is not none or sway is not none { marks[cue.clip] = Mark { fork, sway } }
  }

  marks
}

// The first choice in `unseen` at which a skip has to stop and ask, because it mustn't guess.
pub fn first_stop(unseen: [Cue], picks: Picks, undecided: [Id]) -> Id? {
  claim (result is none)
    == every cue in unseen { not (undecided.has(cue.clip) and cue.plays(picks)) }
  claim if result is some(choice) {
    undecided.has(choice) and any cue in unseen { cue.clip == choice and cue.plays(picks) }
  }

  unseen.first_where(cue => undecided.has(cue.clip) and cue.plays(picks))?.clip
}
