// Compares skipping with watching, at every boundary of every branch.
import ./branches {
  Branch, Mark, all_picks, are_all_branches, first_stop, is_way, is_marked, find_marks,
}
import ./locks { is_locked, is_skips_way, skip_answer, skip_picks, way_stays }
import ./script { Picks, Question, Script, State, Tick, changes_in, keeps_limits, lasting_changes }
import ./skipping { SkipList, skip, skip_list }
import ./world { Id, World, end_alike, leads_to }

part proofs/audit

// The scene lingers for a second after its last cue.
const tail: Tick = 10

// The page always skips by its list. The other two are what games often do instead, and are only
// here so that a designer can see what they would break.
pub table Method | label: Str   | meaning: Str {
  list           | "Skip list"  | "Applies what's left, and undoes what's temporary"
  cut            | "Bare cut"   | "What if a skip only stopped the scene?"
  replay         | "Replay all" | "What if a skip ran every change from the top?"
}

// `marks` has each marked choice, and `answers` what the player said when a skip stopped at one.
pub type Audit {
  pub readonly script: Script,
  pub readonly start: World,
  pub readonly branches: List<Branch>,
  pub readonly marks: Map<Id, Mark>,
  pub readonly answers: Picks = Map(),
}
  claim are_all_branches(@script.cues, @branches)

  // No player arrives with more than a limit.
  claim @start.is_within(@script.limits)

  // A choice is marked just when it has no default, and can change the ending or a later lock.
  claim every choice: Id { @marks.has(choice) == is_marked(@script, @branches, choice) }

  // A skip is only ever told the answer to a marked choice, and that's one of its options.
  claim every cue in @script.cues {
    if cue.action is :ask(question) and @answers.get(cue.clip) is some(option) {
      @marks.has(cue.clip) and question.options.has(option)
    }
  }

pub fn Audit.new(script: Script, start: World) -> Audit {
  require start.is_within(script.limits)

  claim identical(result.script, script)
    and identical(result.start, start)
    and result.answers.is_empty()

  ways = all_picks(script) else panic("a scene with too many branches doesn't compile")
  branches = ways.map(picks => Branch.of(script, picks))
  Audit { script, start, branches, marks: find_marks(script, branches) }
}

// The audit as it is once the player has answered some of the choices that a skip stopped at.
pub fn Audit.with_answers(self, answers: Picks) -> Audit {
  // An answer counts for its own choice and no other, and only if that's marked.
  claim every choice: Id {
    result.answers.get(choice)
      == if answers.get(choice) is some(option) and @awaits(choice, option) {
        some(option)
      } else {
        none
      }
  }

  claim identical(result.script, @script) and identical(result.start, @start)

  Audit { ..self, answers: answers.filter((choice, option) => @awaits(choice, option)) }
}

fn Audit.awaits(self, choice: Id, option: Id) -> Bool {
  @marks.has(choice) and @branches.any(branch => branch.picks.get(choice) == option)
}

// The marked choices that a skip with these picks has to ask. It doesn't take a locked answer, so
// that settles nothing.
fn Audit.undecided(self, picks: Picks) -> List<Id> {
  claim every choice: Id {
    result.has(choice) == (@marks.has(choice) and @answers.get(choice) != picks.get(choice))
  }

  @marks.keys().filter(choice => @answers.get(choice) != picks.get(choice))
}

pub fn duration(script: Script, picks: Picks) -> Tick {
  (script.cues.last_where(cue => cue.plays(picks))?.time else 0) + tail
}

// A place where a player can skip: just after the cues of one tick, or while a choice is waiting.
pub data Boundary { time: Tick, played: Size, waiting_at: Id? = none }

pub fn boundaries(script: Script, picks: Picks) -> List<Boundary> {
  var found = List<Boundary>(), time = 0
  for played, cue in script.cues {
    if not cue.plays(picks) { continue }
    if cue.time > time { found.push(Boundary { time, played }) }
    time = cue.time
    if cue.action is :ask(_) { found.push(Boundary { time, played, waiting_at: cue.clip }) }
  }

  found.push(Boundary { time, played: script.cues.size })
  found
}

// `stop` is a choice that the skip would have to ask. The rest then assumes its fallback.
pub data Comparison { list: SkipList, stop: Id?, watched: State, skipped: State }

// Whether a player who has seen `played` cues could go on to answer as `way` does, and still take
// each default, or its fallback if it's locked on that way, and keep to each answer that they gave
// the skip. Their other answers are free.
pub spec fn Audit.could_go_on_as(self, played: Size, picks: Picks, way: Picks) -> Bool {
  is_way(@script.cues, way) and every at, cue in @script.cues {
    if cue.action is :ask(question) and way.has(cue.clip) {
      if at < played {
        way.get(cue.clip) == picks.get(cue.clip)
      } else if question.default is not none {
        way.get(cue.clip)
          == skip_answer(question, none, @start, changes_in(@script.cues[..at], way))
      } else if @answers.has(cue.clip) {
        way.get(cue.clip) == @answers.get(cue.clip)
      }
    }
  }
}

pub fn Audit.compare(self, played: Size, picks: Picks, method: Method) -> Comparison {
  require played <= @script.cues.size

  // The page's own skip ends as watching does, with nothing temporary left in force.
  claim if method == :list {
    result.skipped == result.watched and result.skipped.held.is_empty()
  }

  // No way of skipping, not even a careless one, leaves the player with more than a limit.
  claim result.skipped.world.is_within(@script.limits)

  // It never takes an answer that would have been locked had the player watched.
  claim every at, cue in @script.cues {
    if at >= played and cue.action is :ask(question) and cue.plays(result.list.picks) {
      before = changes_in(@script.cues[..at], result.list.picks)
      result.list.picks.get(cue.clip) is some(option)
        and question.options.has(option)
        and not is_locked(question, option, @start, before)
    }
  }

  // It takes each default unless that would be locked by then, and otherwise the fallback.
  claim is_skips_way(@script.cues, played, @start, @answers, result.list.picks)

  // It never guesses at a choice that matters. If it doesn't stop, it ends the same as watching
  // does for every answer to the choices that have no default.
  claim if method == :list and result.stop is none {
    every way: Picks {
      if @could_go_on_as(played, picks, way) {
        leads_to(@start, changes_in(@script.cues, way), result.skipped.world)
      }
    }
  }

  // Nor does a guess cost or give anything to a player who arrives with other things than `start`.
  claim if method == :list and result.stop is none {
    every way: Picks {
      if @could_go_on_as(played, picks, way) {
        end_alike(
          changes_in(@script.cues, way),
          changes_in(@script.cues, result.list.picks),
          @script.limits,
        )
      }
    }
  }

  // It stops only at a marked choice that's still to come on its way.
  claim if result.stop is some(choice) {
    @marks.has(choice)
      and any cue in @script.cues[played..] { cue.clip == choice and cue.plays(result.list.picks) }
  }

  taken = skip_picks(@script, played, @start, picks, @answers)
  list = skip_list(@script, played, picks, taken)
  prove every choice: Id { list.picks.get(choice) == taken.get(choice) }
  proof way_stays(@script.cues, played, @start, @answers, taken, list.picks)
  proof keeps_limits(@script, 0, @script.cues.size, list.picks)
  comparison = Comparison {
    stop: first_stop(@script.cues[played..], list.picks, @undecided(list.picks)),
    watched: @script.watch(@start, list.picks),
    skipped: match method {
      :list => skip(@script, played, @start, picks, taken)
      :cut => @script.watch_until(played, @start, picks)
      :replay => {
        now = @script.watch_until(played, @start, picks)
        State { world: now.world.after(lasting_changes(@script.cues, list.picks)) }
      }
    },
    list,
  }

  prove every way: Picks {
    if method == :list and comparison.stop is none and @could_go_on_as(played, picks, way) {
      end_alike(
        changes_in(@script.cues, way),
        changes_in(@script.cues, comparison.list.picks),
        @script.limits,
      )
    }
  } by {
    guesses_are_harmless(self, played, picks, comparison.list.picks, way)
  }

  comparison
}

pub type Verdict = same | asks | differs

pub fn Comparison.verdict(self) -> Verdict {
  if @watched != @skipped { return :differs }
  if @stop is none { :same } else { :asks }
}

// The verdict holds from the boundary until the next one.
pub data Check { at: Boundary, until: Tick, verdict: Verdict }

pub fn Audit.check_branch(self, picks: Picks, method: Method) -> List<Check> {
  places = boundaries(@script, picks)
  List.filled_by(places.size, i => Check {
    at: places[i],
    until: places.get(i + 1)?.time else duration(@script, picks),
    verdict: @compare(places[i].played, picks, method).verdict(),
  })
}
