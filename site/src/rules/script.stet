// A script is a scene as the game runs it: one list of cues, in order, that covers every branch.
import ./scene { Need }
import ./world { Change, Id, Limits, World, leads_to, stays_within }

// Time is counted in tenths of a second.
pub type Tick = Int

pub const ticks_per_second = 10
pub const ms_per_tick = 1000 / ticks_per_second

pub data Answer { choice: Id, option: Id }

// The option that's taken at each choice.
pub type Picks = Map<Id, Id>

// An option is locked for a player who doesn't meet its need.
pub data Lock { option: Id, need: Need }

// What a choice asks, without its words. A skip takes `fallback` if there's no default to take.
pub data Question { options: List<Id>, locks: List<Lock> = [], default: Id? = none, fallback: Id }

pub fn Question.need_of(self, option: Id) -> Need? {
  claim (result is none) == every lock in @locks { lock.option != option }
  claim if result is some(need) { @locks.has(Lock { option, need }) }

  @locks.first_where(lock => lock.option == option)?.need
}

// `hold` and `release` begin and end a temporary change. A cue that does `nothing` is still a
// boundary to check, such as the start of a line of dialogue.
pub type Action = change(Change) | hold | release | ask(Question) | nothing

// A cue plays only if the player has given all the answers on its `path`.
pub data Cue { time: Tick, clip: Id, path: List<Answer> = [], action: Action }

pub fn Cue.plays(self, picks: Picks) -> Bool {
  @path.all(answer => picks.get(answer.choice) == answer.option)
}

// Whether the cue is on one of the choice's branches, however deep.
pub fn Cue.is_under(self, choice: Id) -> Bool { @path.any(answer => answer.choice == choice) }

pub fn Cue.changes(self, thing: Id) -> Bool { @action is :change(it) and it.subject() == thing }

// Whether the cue is a choice with an answer that needs the thing.
pub fn Cue.needs(self, thing: Id) -> Bool {
  @action is :ask(question) and question.locks.any(lock => lock.need.subject() == thing)
}

pub fn Cue.asks(self, choice: Id) -> Bool { @clip == choice and @action is :ask(_) }

pub fn is_asked(cues: [Cue], choice: Id) -> Bool { cues.any(cue => cue.asks(choice)) }

pub type Script { pub readonly cues: List<Cue>, pub readonly limits: Limits }
  // No cue depends on an answer that's still to come.
  claim every at in 0..@cues.size {
    every answer in @cues[at].path { is_asked(@cues[..at], answer.choice) }
  }

  // The path of a cue on a choice's branch has all of that choice's path.
  claim every at, cue in @cues {
    every answer in cue.path {
      any asking in @cues[..at] {
        asking.asks(answer.choice) and every outer in asking.path { cue.path.has(outer) }
      }
    }
  }

  // Each choice is asked once, and has an option that needs nothing for a skip to take.
  claim every at, cue in @cues {
    if cue.action is :ask(question) {
      not is_asked(@cues[..at], cue.clip)
        and question.options.has(question.default else question.fallback)
        and question.options.has(question.fallback)
        and question.need_of(question.fallback) is none
    }
  }

  // Every gift stops at its supply's limit.
  claim every cue in @cues {
    if cue.action is :change(:give(item, _, limit)) { limit == @limits.get(item) }
  }

// Returns none if the cues would break one of a script's claims.
pub fn Script.of(take cues: List<Cue>, limits: Limits = Map()) -> Script? {
  for at, cue in cues {
    if not can_follow(cues[..at], cue) { return none }
    if cue.action is :change(:give(item, _, limit)) and limit != limits.get(item) { return none }
  }

  Script { cues, limits }
}

fn can_follow(earlier: [Cue], cue: Cue) -> Bool {
  if cue.action is :ask(it) {
    if is_asked(earlier, cue.clip) or it.need_of(it.fallback) is not none { return false }
    if not (it.options.has(it.fallback) and it.options.has(it.default else it.fallback)) {
      return false
    }
  }

  cue.path.all(answer => earlier.any(asking => {
    asking.asks(answer.choice) and asking.path.all(outer => cue.path.has(outer))
  }))
}

// All that's true of the game at one moment. `held` has the temporary changes that are in force.
pub data State { world: World, held: List<Id> = [] }

pub fn lasting_changes(cues: [Cue], picks: Picks) -> List<Change> {
  claim result == changes_in(cues, picks)

  var changes = List<Change>()
  for cue in cues {
    if cue.action is :change(change) and cue.plays(picks) { changes.push(change) }
  }

  changes
}

pub spec fn changes_in(cues: [Cue], picks: Picks) -> [Change] {
  claim result.size <= cues.size

  last = cues.last() else return []
  before = changes_in(cues[..cues.size - 1], picks)
  if last.action is :change(change) and last.plays(picks) { before + [change] } else { before }
}

// No stretch of a script takes a player over a limit.
pub proof fn keeps_limits(script: Script, from: Size, until: Size, picks: Picks) {
  require from <= until <= script.cues.size
  claim every item: Id {
    stays_within(item, script.limits.get(item), changes_in(script.cues[from..until], picks))
  }

  if from < until { keeps_limits(script, from, until - 1, picks) }
}

// Whether one of these cues begins the clip's temporary change, and no later one ends it.
pub spec fn is_in_force(cues: [Cue], picks: Picks, clip: Id) -> Bool {
  any at, cue in cues {
    cue.clip == clip and cue.action is :hold and cue.plays(picks) and every later in at..cues.size {
      not (cues[later].clip == clip and cues[later].action is :release and cues[later].plays(picks))
    }
  }
}

pub fn still_held(cues: [Cue], picks: Picks) -> List<Id> {
  claim every clip: Id { result.has(clip) == is_in_force(cues, picks, clip) }

  var held = List<Id>()
  for cue in cues {
    if cue.action is :hold and cue.plays(picks) { held.push(cue.clip) }
    if cue.action is :release and cue.plays(picks) { held.retain(id => id != cue.clip) }
  }

  held
}

// The state once the first `played` cues have gone by.
pub fn Script.watch_until(self, played: Size, start: World, picks: Picks) -> State {
  require played <= @cues.size
  claim leads_to(start, changes_in(@cues[..played], picks), result.world)
  claim every clip: Id {
    result.held.has(clip) == is_in_force(@cues[..played], picks, clip)
  }

  // At no point has a player more than a limit.
  claim if start.is_within(@limits) { result.world.is_within(@limits) }

  proof keeps_limits(self, 0, played, picks)
  seen = @cues[..played]
  State { world: start.after(lasting_changes(seen, picks)), held: still_held(seen, picks) }
}

// The state when the scene is over. Its end undoes any temporary change that's still in force.
pub fn Script.watch(self, start: World, picks: Picks) -> State {
  claim leads_to(start, changes_in(@cues, picks), result.world)
  claim result.held.is_empty()
  claim if start.is_within(@limits) { result.world.is_within(@limits) }

  proof keeps_limits(self, 0, @cues.size, picks)
  State { world: start.after(lasting_changes(@cues, picks)) }
}
