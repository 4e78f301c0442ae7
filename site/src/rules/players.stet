// Works back from needs to the players who meet them, whatever the cast list says.
import ./locks { is_locked, is_met, is_met_after }
import ./net { Net, sums_up }
import ./scene { Need }
import ./script { Cue, Lock, Picks, Script, changes_in }
import ./world { Change, Count, Id, Limits, World }

// Some counts of a supply. There's always at least one.
pub data Range { at_least: Count = 0, less_than: Count? = none }
  where less_than is none or at_least < (less_than else 0)

pub spec fn Range.includes(self, count: Int) -> Bool {
  count >= @at_least and if @less_than is some(bound) { count < bound }
}

// All who have these counts, and these doors, flags and key items on or off. They may have any of
// the things that aren't listed.
pub data Players { counts: Map<Id, Range> = Map(), switches: Map<Id, Bool> = Map() }

pub spec fn Players.includes(self, world: World) -> Bool {
  (every id, range in @counts { range.includes(world.count(id)) })
    and every id, is_on in @switches { (world.setting(id) == :on) == is_on }
}

// Whether the need is for more than any player within the limits has once the changes are made.
fn is_out_of_reach(need: Need, since: Net, limits: Limits) -> Bool {
  :at_least(it) = need else return false
  trade = since.trade(it.supply)
  full = limits.get(it.supply) else return trade.at_most is some(most) and most < it.amount
  not trade.leaves_at_least(full, it.amount)
}

// Those of the players who meet the need once the changes are made, or else those who don't. It's
// none if that leaves nobody. A thing is only listed if it makes a difference within the limits.
pub fn Players.narrowed(
  take self,
  need: Need,
  since: Net,
  limits: Limits,
  must_meet: Bool,
) -> Players? {
  claim every changes: [Change] {
    every world: World {
      if sums_up(since, changes) and world.is_within(limits) {
        (result is some(rest) and rest.includes(world))
          == ((old self).includes(world) and is_met_after(need, world, changes) == must_meet)
      }
    }
  }

  // Each player is in just one of the two groups, even one who's over a limit.
  claim every world: World {
    is_able = is_met(need, world, since) and not is_out_of_reach(need, since, limits)
    (result is some(rest) and rest.includes(world))
      == ((old self).includes(world) and is_able == must_meet)
  }

  if is_out_of_reach(need, since, limits) {
    return if must_meet { none } else { self }
  }

  match need {
    :switch(it) => {
      is_on = it.is_on == must_meet
      last = since.settings.get(it.thing) else return @with_switch(it.thing, is_on)
      if (last == :on) == is_on { self } else { none }
    }
    :at_least(it) => {
      trade = since.trade(it.supply)
      if trade.gain >= it.amount {
        return if must_meet { self } else { none }
      }

      @with_count(it.supply, it.amount - trade.gain + trade.spend, must_meet)
    }
  }
}

fn Players.with_switch(take self, thing: Id, is_on: Bool) -> Players? {
  if (@switches.get(thing) else is_on) != is_on { return none }
  @switches[thing] = is_on
  self
}

// Those who have at least `bound` of the supply, or else those who have less.
fn Players.with_count(take self, supply: Id, bound: Count, has_enough: Bool) -> Players? {
  range = @counts.get(supply) else Range {}
  (at_least, less_than) = if has_enough {
    (max(range.at_least, bound), range.less_than)
  } else {
    (range.at_least, some(min(range.less_than else bound, bound)))
  }

  if less_than is some(upper) and upper <= at_least { return none }
  @counts[supply] = Range { at_least, less_than }
  self
}

// Whether a player who arrives with `start` finds none of these answers locked.
pub spec fn can_take(cues: [Cue], start: World, picks: Picks) -> Bool {
  can_take_until(cues, cues.size, start, picks)
}

spec fn can_take_until(cues: [Cue], end: Int, start: World, picks: Picks) -> Bool {
  every at, cue in cues {
    if at < end
        and cue.action is :ask(question)
        and cue.plays(picks)
        and picks.get(cue.clip) is some(option) {
      not is_locked(question, option, start, changes_in(cues[..at], picks))
    }
  }
}

// `locked` has the first need that this player fails, on a branch that some other player can take.
pub type Access = open | locked(Lock) | impossible

pub fn access_to(script: Script, picks: Picks, start: World) -> Access {
  require start.is_within(script.limits)

  claim (result is :open) == can_take(script.cues, start, picks)
  claim if result is :impossible {
    every anyone: World {
      if anyone.is_within(script.limits) { not can_take(script.cues, anyone, picks) }
    }
  }

  var able = Players {}, since = Net {}, access = Access.open
  for at, cue in script.cues {
    invariant sums_up(since, changes_in(script.cues[..at], picks))
    invariant every anyone: World {
      if anyone.is_within(script.limits) {
        able.includes(anyone) == can_take_until(script.cues, at, anyone, picks)
      }
    }

    invariant access is not :impossible and (access is :open) == able.includes(start)

    if not cue.plays(picks) { continue }
    if cue.action is :change(change) { since.add(change) }
    :ask(question) = cue.action else continue
    option = picks.get(cue.clip) else continue
    need = question.need_of(option) else continue
    able = able.narrowed(need, since, script.limits, true) else return :impossible
    if access is :open and not is_met(need, start, since) {
      access = :locked(Lock { option, need })
    }
  }

  access
}
