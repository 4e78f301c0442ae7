// Boils any run of changes down to one entry for each thing. It never looks at a world, so the
// answer is right whatever the player came into the scene with.
import ./world {
  Change, Count, Id, Limits, Setting, World, capped, count_after, fits, last_setting, leads_to,
}

part proofs/net

// Take up to `spend` of an item, give `gain`, and then drop whatever is over `at_most`. A single
// difference wouldn't do, since paying 5 coins and getting 5 back leaves a penniless player 5 coins
// richer. Nor would the supply's limit, since what's paid after a gift comes out of a full purse.
pub data Trade { spend: Count = 0, gain: Count = 0, at_most: Count? = none }

pub data Net { trades: Map<Id, Trade> = Map(), settings: Map<Id, Setting> = Map() }

spec fn traded(start: Int, trade: Trade?) -> Int {
  if trade is some(it) { capped(max(start - it.spend, 0) + it.gain, it.at_most) } else { start }
}

pub spec fn sums_up(net: Net, changes: [Change]) -> Bool {
  (every id: Id { net.settings.get(id) == last_setting(id, changes) }) and every id: Id {
    every start: Count {
      traded(start, net.trades.get(id)) == count_after(start, id, changes)
    }
  }
}

// How many of an item some changes hand over in all.
pub spec fn total_given(item: Id, changes: [Change]) -> Int {
  changes.sum(change => if change is :give(id, count, _) and id == item { count } else { 0 })
}

// What a player who had `held` has once the trade has taken and given.
fn Trade.before_dropping(self, held: Count) -> Count { max(held - @spend, 0) + @gain }

pub fn Trade.applied_to(self, held: Count) -> Count {
  claim result == traded(held, self)

  count = @before_dropping(held)
  min(count, @at_most else count)
}

pub fn Trade.dropped(self, held: Count) -> Count { @before_dropping(held) - @applied_to(held) }

// This adds nothing up, so it can't overflow however much is held.
pub fn Trade.leaves_at_least(self, held: Count, amount: Count) -> Bool {
  max(held - @spend, 0) >= amount - @gain and (@at_most else amount) >= amount
}

pub fn Net.trade(self, item: Id) -> Trade { @trades.get(item) else Trade {} }
pub fn Net.gain(self, item: Id) -> Count { @trades.get(item)?.gain else 0 }

// Whether the two leave everything the same, for any player within the limits.
pub spec fn have_same_effect(one: Net, other: Net, limits: Limits) -> Bool {
  every id: Id {
    one.settings.get(id) == other.settings.get(id)
      and trade_alike(one.trade(id), other.trade(id), limits.get(id))
  }
}

// Unlike a Count, this has no largest value, so a player with no limit can always have more.
spec data Purse { count: Int }

spec fn trade_alike(one: Trade, other: Trade, limit: Count?) -> Bool {
  every purse: Purse { leave_alike(one, other, limit, purse) }
}

spec fn leave_alike(one: Trade, other: Trade, limit: Count?, purse: Purse) -> Bool {
  if purse.count >= 0 and fits(purse.count, limit) {
    traded(purse.count, one) == traded(purse.count, other)
  }
}

pub fn Net.acts_like(self, other: Net, limits: Limits) -> Bool {
  claim result == have_same_effect(self, other, limits)

  ids = @trades.keys() + @settings.keys() + other.trades.keys() + other.settings.keys()
  ids.all(id => @treats_alike(other, id, limits.get(id)))
}

pub fn Net.treats_alike(self, other: Net, id: Id, limit: Count?) -> Bool {
  claim result
    == (@settings.get(id) == other.settings.get(id)
      and trade_alike(@trade(id), other.trade(id), limit))

  proof few_players_tell_apart(@trade(id), other.trade(id), limit)
  @settings.get(id) == other.settings.get(id)
    and @trade(id).simplest(limit) == other.trade(id).simplest(limit)
}

// Trades that no player within the limit can tell apart have the same simplest form. It's fixed by
// the least and the most that anyone is left with, and if those differ, by what's taken.
fn Trade.simplest(self, limit: Count?) -> Trade {
  least = @applied_to(0)
  most = if limit is some(full) { some(@applied_to(full)) } else { @at_most }
  Trade { spend: if most == least { 0 } else { @spend }, gain: least, at_most: most }
}

pub fn Net.of(changes: [Change]) -> Net {
  claim sums_up(result, changes)
  claim every item: Id { result.gain(item) <= total_given(item, changes) }

  var net = Net {}
  for done, change in changes {
    invariant sums_up(net, changes[..done])
    invariant every item: Id { net.gain(item) <= total_given(item, changes[..done]) }

    net.add(change)
  }

  net
}

pub fn Net.add_all(edit self, changes: [Change]) {
  claim every earlier: [Change] {
    if sums_up(old self, earlier) { sums_up(self, earlier + changes) }
  }

  for change in changes { @add(change) }
}

pub fn Net.add(edit self, change: Change) {
  match change {
    :give(id, count, limit) => {
      edit trade = @trades.get_or_insert(id, Trade {})
      trade.gain += count
      if edit trade.at_most is some(most) { most += count }
      if limit is some(most) { trade.at_most = min(trade.at_most else most, most) }
    }
    :spend(id, count) => {
      edit trade = @trades.get_or_insert(id, Trade {})
      canceled = min(trade.gain, count)
      trade.gain -= canceled
      trade.spend += count - canceled
      if edit trade.at_most is some(most) { most = max(most - count, 0) }
    }
    :set(id, setting) => @settings[id] = setting
  }
}

// Makes all the changes at once, as a skip does.
pub fn Net.applied_to(self, start: World) -> World {
  claim every changes: [Change] {
    if sums_up(self, changes) { leads_to(start, changes, result) }
  }

  var world = start
  for id, edit count in world.counts {
    if @trades.get(id) is some(trade) { count = trade.applied_to(count) }
  }

  for id, edit setting in world.settings {
    if @settings.get(id) is some(last) { setting = last }
  }

  world
}
