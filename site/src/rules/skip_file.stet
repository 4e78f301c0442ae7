// Writes a scene's skip lists for a game, in the format that skip_format.stet lays out.
import json
import ./audit { Audit, Boundary, boundaries, duration }
import ./branches { settle_picks }
import ./meaning { has_limits_of }
import ./net { Net, sums_up }
import ./outcomes { outcomes }
import ./players { Players }
import ./report { makes, overrides_of }
import ./scene { Override, Scene, Thing }
import ./script { Picks, Script, changes_in, is_in_force, keeps_limits, ms_per_tick, still_held }
import ./skip_format { BranchPlan, Named, Outcome, Plan, SkipPoint, Step, Test }
import ./skip_meaning {
  finishes, has_effect_of, have_effect_of, keep_to_limits, outcomes_at, passes,
}
import ./wording
import ./world { Change, Count, Id, World, stays_within }

// A scene with no needs has at most 64 branches of 601 points, so it's always within this.
pub const max_lists = 40_000

// While a choice needs a default, some of the lists would be guesses.
pub type Refusal = needs_default(choice: Id) | too_many_lists

pub fn write_skip_lists(scene: Scene, audit: Audit, most_lists: Int = max_lists) -> Text {
  claim succeeds == (audit.marks.is_empty() and not has_more_lists_than(audit, most_lists))

  if audit.marks.keys().first() is some(choice) { fail Refusal.needs_default(choice) }
  if has_more_lists_than(audit, most_lists) { fail Refusal.too_many_lists }
  branches = audit.branches.map(branch => branch_plan(scene, audit, branch.picks))
  written(Plan { scene: wording.title(scene), branches })
}

// Indenting outcomes makes them four times the size, and a browser can't save much over 500 MB.
fn written(plan: Plan, most_to_indent: Int = 50_000_000) -> Text {
  text = json.encode(plan)
  has_outcomes = plan.branches.any(it => it.skip_points.any(point => point.outcomes is not none))
  if has_outcomes and text.size > most_to_indent { text } else { json.pretty(text) }
}

// A scene can have millions, so this stops counting once it's past `most`.
fn has_more_lists_than(audit: Audit, most: Int) -> Bool {
  var count = 0
  for branch in audit.branches {
    for at in boundaries(audit.script, branch.picks) {
      count += outcomes(audit.script, at.played, branch.picks).size
      if count > most { return true }
    }
  }

  false
}

fn branch_plan(scene: Scene, audit: Audit, picks: Picks) -> BranchPlan {
  spec cues = audit.script.cues

  // The scene ends a second after the last cue that this branch plays.
  claim result.ends_at_ms == 1000 + 100 * (cues.last_where(cue => cue.plays(picks))?.time else 0)

  // Each kind of temporary change that's still in force then is undone once, and no other is.
  claim every override: Override {
    result.undo_at_end.count_of(override)
      == if any clip: Id {
        is_in_force(cues, picks, clip) and makes(scene, clip, override)
      } {
        1
      } else {
        0
      }
  }

  BranchPlan {
    answers: answers(scene, picks),
    ends_at_ms: duration(audit.script, picks) * ms_per_tick,
    undo_at_end: overrides_of(scene, still_held(audit.script.cues, picks)),
    skip_points: boundaries(audit.script, picks)
      .map(at => skip_point(scene, audit.script, picks, at)),
  }
}

fn skip_point(scene: Scene, script: Script, picks: Picks, at: Boundary) -> SkipPoint {
  require at.played <= script.cues.size

  spec seen = script.cues[..at.played]
  spec unseen = script.cues[at.played..]

  // Whatever a player has as they skip, exactly one outcome passes all its tests. If they're
  // within the limits, it's right.
  claim every now: World {
    outcomes_at(result).count(outcome => passes(outcome.when, now)) == 1
  }

  claim if scene.things.all_distinct(thing => thing.id) and has_limits_of(script, scene) {
    every now: World {
      every outcome in outcomes_at(result) {
        if passes(outcome.when, now) and now.is_within(script.limits) {
          finishes(outcome.apply, scene, unseen, picks, now)
        }
      }
    }
  }

  claim every override: Override {
    result.undo.has(override) == any clip: Id {
      is_in_force(seen, picks, clip) and makes(scene, clip, override)
    }
  }

  point = SkipPoint {
    from_ms: at.time * ms_per_tick,
    waiting_at: at.waiting_at.map(id => Named { id, name: wording.label_of(scene, id) }),
    undo: overrides_of(scene, still_held(script.cues[..at.played], picks)),
  }

  found = outcomes_after(scene, script, at.played, picks)
  if found is [only] {
    return SkipPoint { ..point, ends_as: only.ends_as, apply: only.apply }
  }

  SkipPoint { ..point, outcomes: found }
}

fn outcomes_after(scene: Scene, script: Script, played: Size, picks: Picks) -> List<Outcome> {
  require played <= script.cues.size

  claim every now: World { result.count(outcome => passes(outcome.when, now)) == 1 }
  claim if scene.things.all_distinct(thing => thing.id) and has_limits_of(script, scene) {
    every now: World {
      every outcome in result {
        if passes(outcome.when, now) and now.is_within(script.limits) {
          finishes(outcome.apply, scene, script.cues[played..], picks, now)
        }
      }
    }
  }

  prove every taken: Picks {
    if has_limits_of(script, scene) {
      keep_to_limits(scene, changes_in(script.cues[played..], taken))
    }
  } by {
    keeps_limits(script, played, script.cues.size, taken)
  }

  outcomes(script, played, picks).map(outcome => spelled_out(scene, script, outcome))
}

// The outcome as the file has it, with names, and with tests and steps for a game to run.
fn spelled_out(scene: Scene, script: Script, outcome: outcomes.Outcome) -> Outcome {
  claim every now: World { passes(result.when, now) == outcome.when.includes(now) }
  claim if scene.things.all_distinct(thing => thing.id) {
    result.apply.all_distinct(step => step.id) and every changes: [Change] {
      if sums_up(outcome.changes, changes) and keep_to_limits(scene, changes) {
        have_effect_of(result.apply, scene, changes)
      }
    }
  }

  Outcome {
    when: tests(scene, outcome.when),
    ends_as: answers(scene, settle_picks(script, outcome.picks)),
    apply: steps(scene, outcome.changes),
  }
}

// They're in the cast's order, as the steps are.
fn tests(scene: Scene, players: Players) -> List<Test> {
  claim every now: World { passes(result, now) == players.includes(now) }

  counts = players.counts.map((id, range) => Test {
    id,
    name: wording.name_of(scene, id),
    at_least: if range.at_least > 0 { range.at_least } else { none },
    less_than: range.less_than,
  })

  switches =
    players.switches.map((id, is_on) => Test { id, name: wording.name_of(scene, id), is_on })
  (counts + switches).sorted_by(test => scene.things.find_where(it => it.id == test.id) else 0)
}

fn answers(scene: Scene, picks: Picks) -> List<Named> {
  picks.values().map(id => Named { id, name: wording.option_label(scene, id) })
}

fn steps(scene: Scene, changes: Net) -> List<Step> {
  claim if scene.things.all_distinct(thing => thing.id) { result.all_distinct(step => step.id) }

  scene.things.filter_map(thing => step_for(thing, changes))
}

fn step_for(thing: Thing, net: Net) -> Step? {
  claim if result is some(step) { step.id == thing.id }
  claim every changes: [Change] {
    if sums_up(net, changes) and stays_within(thing.id, thing.limit, changes) {
      has_effect_of(result, thing, changes)
    }
  }

  step = Step { id: thing.id, name: wording.name(thing) }
  if thing.kind == :supply {
    trade = try net.trades.get(thing.id)
    at_most: Count? = if trade.at_most is none { thing.limit } else { trade.at_most }
    return Step { ..step, take_up_to: trade.spend, give: trade.gain, at_most }
  }

  match try net.settings.get(thing.id) {
    :at(spot) => Step { ..step, place: spot }
    :on => Step { ..step, set: true }
    :off => Step { ..step, set: false }
    :walking => panic("every walk that starts also ends")
  }
}
