// The lasting state of a game, and the changes that a scene makes to it.
import json { Json }

pub const columns = 14
pub const rows = 5

pub type Id = Int
pub type Count = Int where it >= 0
pub type Column = Int where 0 <= it < columns
pub type Row = Int where 0 <= it < rows

// A square of the stage's floor. Row 0 is at the back.
pub data Spot is Json { column: Column, row: Row }

// A door, a story flag or a key item is on or off. A character is at a spot, or between two.
pub type Setting = on | off | at(Spot) | walking

// A gift fills its supply up to the limit, if there is one, and the rest is lost.
pub type Change = give(Id, Count, limit: Count?) | spend(Id, Count) | set(Id, Setting)

// The most of a supply that a player can have, for each one that has a limit.
pub type Limits = Map<Id, Count>

pub fn Change.subject(self) -> Id {
  match self {
    :give(id, _, _) | :spend(id, _) | :set(id, _) => id
  }
}

pub data World { counts: Map<Id, Count> = Map(), settings: Map<Id, Setting> = Map() }

pub fn World.count(self, item: Id) -> Count { @counts.get(item) else 0 }
pub fn World.setting(self, thing: Id) -> Setting { @settings.get(thing) else Setting.off }

pub fn World.is_within(self, limits: Limits) -> Bool {
  limits.all((item, limit) => @count(item) <= limit)
}

pub spec fn fits(count: Int, limit: Count?) -> Bool {
  if limit is some(most) { count <= most }
}

pub spec fn capped(count: Int, limit: Count?) -> Int {
  if limit is some(most) and count > most { most } else { count }
}

// How many of an item are left after some changes. Nobody can spend more than they have.
pub spec fn count_after(start: Int, item: Id, changes: [Change]) -> Int {
  last = changes.last() else return start
  before = count_after(start, item, changes[..changes.size - 1])
  match last {
    :give(id, count, limit) if id == item => capped(before + count, limit)
    :spend(id, count) if id == item => max(before - count, 0)
    else => before
  }
}

// What some changes last set a thing to, if they set it at all.
pub spec fn last_setting(thing: Id, changes: [Change]) -> Setting? {
  last = changes.last() else return none
  match last {
    :set(id, setting) if id == thing => setting
    else => last_setting(thing, changes[..changes.size - 1])
  }
}

// Whether making these changes in order turns `start` into `end`, with nothing added or dropped.
pub spec fn leads_to(start: World, changes: [Change], end: World) -> Bool {
  every id: Id {
    end.counts.has(id) == start.counts.has(id)
      and end.settings.has(id) == start.settings.has(id)
      and (if start.counts.has(id) { end.counts[id] == count_after(start.counts[id], id, changes) })
      and (if start.settings.has(id) {
        end.settings[id] == (last_setting(id, changes) else start.settings[id])
      })
  }
}

// Whether two runs of changes leave everything the same, for any player within the limits.
pub spec fn end_alike(one: [Change], other: [Change], limits: Limits) -> Bool {
  every id: Id {
    last_setting(id, one) == last_setting(id, other) and every start: Count {
      if fits(start, limits.get(id)) {
        count_after(start, id, one) == count_after(start, id, other)
      }
    }
  }
}

// Whether a player who's within the item's limit before the changes is still within it afterward.
pub spec fn stays_within(item: Id, limit: Count?, changes: [Change]) -> Bool {
  every start: Count {
    if fits(start, limit) { fits(count_after(start, item, changes), limit) }
  }
}

// Makes the changes one at a time, as watching does.
pub fn World.after(self, changes: [Change]) -> World {
  claim leads_to(self, changes, result)

  var world = self
  for done, change in changes {
    invariant leads_to(self, changes[..done], world)

    world.apply(change)
  }

  world
}

pub fn World.apply(edit self, change: Change) {
  match change {
    :give(id, count, limit) => if edit @counts.get(id) is some(held) {
      held += count
      if limit is some(most) { held = min(held, most) }
    }
    :spend(id, count) => if edit @counts.get(id) is some(held) { held = max(held - count, 0) }
    :set(id, setting) => if @settings.has(id) { @settings[id] = setting }
  }
}
