// Compares skipping with watching, at every boundary of every branch.
import ./branches {
  Branch, Fork, all_picks, are_all_branches, default_picks, first_stop, is_way, lacks_default,
  matters, missing_defaults,
}
import ./script { Picks, Question, Script, State, Tick, changes_in, lasting_changes }
import ./skipping { SkipList, skip, skip_list }
import ./world { Id, World, end_alike, leads_to }

part proofs/audit

// The scene lingers for a second after its last cue.
const tail: Tick = 10

// The page always skips by its list. The other two are what games often do instead, and are only
// here so that a designer can see what they would break.
pub table Method | label: Str   | meaning: Str {
  list           | "Skip list"  | "Applies what's left, and undoes what's temporary"
  cut            | "Bare cut"   | "What if a skip only stopped the scene?"
  replay         | "Replay all" | "What if a skip ran every change from the top?"
}

// `answered` has the choices that a skip stopped at and the player then answered. Those answers
// are in `defaults`.
pub type Audit {
  pub readonly script: Script,
  pub readonly start: World,
  pub readonly branches: List<Branch>,
  pub readonly defaults: Picks,
  pub readonly missing: Map<Id, Fork>,
  pub readonly answered: List<Id> = [],
}
  claim are_all_branches(@script.cues, @branches)

  // A skip has an option for each choice, which is the designer's default wherever there is one.
  claim every cue in @script.cues {
    if cue.action is :ask(Question { options, default, .. }) {
      @defaults.get(cue.clip) is some(option)
        and options.has(option)
        and option == (default else option)
    }
  }

  // A choice is marked just when it can change the ending and nobody has said what to answer.
  claim every choice: Id {
    @missing.has(choice)
      == (lacks_default(@script.cues, choice)
        and matters(@branches, choice)
        and not @answered.has(choice))
  }

pub fn Audit.new(script: Script, start: World) -> Audit {
  claim identical(result.script, script)
    and identical(result.start, start)
    and result.answered.is_empty()

  ways = all_picks(script) else panic("a scene with too many branches doesn't compile")
  branches = ways.map(picks => Branch.of(script, picks))
  missing = missing_defaults(script, branches)
  Audit { script, start, branches, defaults: default_picks(script), missing }
}

// The audit as it is once the player has answered some of the choices that a skip stopped at.
pub fn Audit.with_answers(self, answers: Picks) -> Audit {
  // An answer settles its own choice and no other, and only if that was marked.
  claim every choice: Id {
    if answers.get(choice) is some(option) and @awaits(choice, option) {
      result.answered.has(choice) and result.defaults.get(choice) == option
    } else {
      result.answered.has(choice) == @answered.has(choice)
        and result.defaults.get(choice) == @defaults.get(choice)
    }
  }

  claim identical(result.script, @script) and identical(result.start, @start)

  var defaults = @defaults, missing = @missing, answered = @answered
  for choice, option in answers {
    if @awaits(choice, option) {
      defaults[choice] = option
      missing.retain((id, _) => id != choice)
      answered.push(choice)
    }
  }

  Audit { ..self, defaults, missing, answered }
}

fn Audit.awaits(self, choice: Id, option: Id) -> Bool {
  @missing.has(choice) and @branches.any(branch => branch.picks.get(choice) == option)
}

pub fn duration(script: Script, picks: Picks) -> Tick {
  (script.cues.last_where(cue => cue.plays(picks))?.time else 0) + tail
}

// A place where a player can skip: just after the cues of one tick, or while a choice is waiting.
pub data Boundary { time: Tick, played: Size, waiting_at: Id? = none }

pub fn boundaries(script: Script, picks: Picks) -> List<Boundary> {
  var found = List<Boundary>(), time = 0
  for played, cue in script.cues {
    if not cue.plays(picks) { continue }
    if cue.time > time { found.push(Boundary { time, played }) }
    time = cue.time
    if cue.action is :ask(_) { found.push(Boundary { time, played, waiting_at: cue.clip }) }
  }

  found.push(Boundary { time, played: script.cues.size })
  found
}

// `stop` is a choice that the skip would have to ask. The rest then assumes its first option.
pub data Comparison { list: SkipList, stop: Id?, watched: State, skipped: State }

// Whether a player who has seen `played` cues could go on to answer as `way` does, and still take
// each default and keep to each answer that they gave the skip. Their other answers are free.
pub spec fn Audit.could_go_on_as(self, played: Size, picks: Picks, way: Picks) -> Bool {
  is_way(@script.cues, way) and every at, cue in @script.cues {
    if cue.action is :ask(Question { default, .. }) and way.has(cue.clip) {
      if at < played {
        way.get(cue.clip) == picks.get(cue.clip)
      } else if default is not none {
        way.get(cue.clip) == default
      } else if @answered.has(cue.clip) {
        way.get(cue.clip) == @defaults.get(cue.clip)
      }
    }
  }
}

pub fn Audit.compare(self, played: Size, picks: Picks, method: Method) -> Comparison {
  require played <= @script.cues.size

  // The page's own skip ends as watching does, with nothing temporary left in force.
  claim if method == :list {
    result.skipped == result.watched and result.skipped.held.is_empty()
  }

  // It never guesses at a choice that matters. If it doesn't stop, it ends the same as watching
  // does for every answer to the choices that have no default.
  claim if method == :list and result.stop is none {
    every way: Picks {
      if @could_go_on_as(played, picks, way) {
        leads_to(@start, changes_in(@script.cues, way), result.skipped.world)
      }
    }
  }

  // Nor does a guess cost or give anything to a player who arrives with other things than `start`.
  claim if method == :list and result.stop is none {
    every way: Picks {
      if @could_go_on_as(played, picks, way) {
        end_alike(changes_in(@script.cues, way), changes_in(@script.cues, result.list.picks))
      }
    }
  }

  // It stops only at a marked choice that's still to come on its way.
  claim if result.stop is some(choice) {
    @missing.has(choice)
      and any cue in @script.cues[played..] { cue.clip == choice and cue.plays(result.list.picks) }
  }

  list = skip_list(@script, played, picks, @defaults)
  comparison = Comparison {
    stop: first_stop(@script.cues[played..], list.picks, @missing.keys()),
    watched: @script.watch(@start, list.picks),
    skipped: match method {
      :list => skip(@script, played, @start, picks, @defaults)
      :cut => @script.watch_until(played, @start, picks)
      :replay => {
        now = @script.watch_until(played, @start, picks)
        State { world: now.world.after(lasting_changes(@script.cues, list.picks)) }
      }
    },
    list,
  }

  prove every way: Picks {
    if method == :list and comparison.stop is none and @could_go_on_as(played, picks, way) {
      end_alike(changes_in(@script.cues, way), changes_in(@script.cues, comparison.list.picks))
    }
  } by {
    guesses_are_harmless(self, played, picks, comparison.list.picks, way)
  }

  comparison
}

pub type Verdict = same | asks | differs

pub fn Comparison.verdict(self) -> Verdict {
  if @watched != @skipped { return :differs }
  if @stop is none { :same } else { :asks }
}

// The verdict holds from the boundary until the next one.
pub data Check { at: Boundary, until: Tick, verdict: Verdict }

pub fn Audit.check_branch(self, picks: Picks, method: Method) -> List<Check> {
  places = boundaries(@script, picks)
  List.filled_by(places.size, i => Check {
    at: places[i],
    until: places.get(i + 1)?.time else duration(@script, picks),
    verdict: @compare(places[i].played, picks, method).verdict(),
  })
}
