// What a game's skip points, tests and steps mean. The claims of skip_file are held to this, so it
// mustn't share that module's code.
import ./locks { is_skips_way, keeps_answers }
import ./scene { Scene, Thing }
import ./script { Cue, Picks, changes_in }
import ./skip_format { Outcome, SkipPoint, Step, Test }
import ./world { Change, Count, World, capped, count_after, fits, last_setting, stays_within }

// A point with no `outcomes` has one all the same, which is for every player.
pub spec fn outcomes_at(point: SkipPoint) -> [Outcome] {
  match (point.outcomes, point.ends_as, point.apply) {
    (some(outcomes), none, none) => outcomes
    (none, some(ends_as), some(apply)) => [Outcome { when: [], ends_as, apply }]
    else => []
  }
}

pub spec fn passes(when: [Test], now: World) -> Bool {
  every test in when {
    (if test.is_on is some(is_on) { (now.setting(test.id) == :on) == is_on })
      and (if test.at_least is some(least) { now.count(test.id) >= least })
      and (if test.less_than is some(bound) { now.count(test.id) < bound })
  }
}

// Whether a game that runs the step leaves the thing as the changes would, however it was before,
// within its limit. With no step, it leaves the thing alone.
pub spec fn has_effect_of(step: Step?, thing: Thing, changes: [Change]) -> Bool {
  if thing.kind != :supply {
    return step?.take_up_to is none
      and step?.give is none
      and step?.at_most is none
      and match last_setting(thing.id, changes) {
        none => step is none
        some(:at(spot)) => step?.place == spot and step?.set is none
        some(setting) =>
          setting != :walking and step?.set == (setting == :on) and step?.place is none
      }
  }

  if step is some(it) and thing.limit is not none and it.at_most is none { return false }
  step?.set is none and step?.place is none and every held: Count {
    if fits(held, thing.limit) {
      capped(max(held - (step?.take_up_to else 0), 0) + (step?.give else 0), step?.at_most)
        == count_after(held, thing.id, changes)
    }
  }
}

pub spec fn have_effect_of(apply: [Step], scene: Scene, changes: [Change]) -> Bool {
  every thing in scene.things {
    has_effect_of(apply.first_where(step => step.id == thing.id), thing, changes)
  }
}

pub spec fn keep_to_limits(scene: Scene, changes: [Change]) -> Bool {
  every thing in scene.things { stays_within(thing.id, thing.limit, changes) }
}

// Whether the steps do just what the unseen cues would for a player who has `now`, with the answers
// that their skip should take. No thing has two steps.
pub spec fn finishes(apply: [Step], scene: Scene, unseen: [Cue], picks: Picks, now: World) -> Bool {
  apply.all_distinct(step => step.id) and any taken: Picks {
    keeps_answers(unseen, picks, taken)
      and is_skips_way(unseen, 0, now, Picks(), taken)
      and have_effect_of(apply, scene, changes_in(unseen, taken))
  }
}
