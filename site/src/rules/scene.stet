// A scene as its designer lays it out, which is also what's saved.
import json { Json }
import ./script { Tick, ticks_per_second }
import ./world { Id, Limits, Setting, Spot, World }

pub const latest_start = 600 * ticks_per_second
pub const longest_clip = 120 * ticks_per_second
pub const max_amount = 9999
pub const min_options = 2
pub const max_options = 4

pub type Start = Int where 0 <= it <= latest_start, "must be from 0 to 600 seconds"
pub type Length = Int where 1 <= it <= longest_clip, "must be from 0.1 to 120 seconds"
pub type Amount = Int where 1 <= it <= max_amount, "must be from 1 to 9999"
pub type Stock = Int where 0 <= it <= max_amount, "must be from 0 to 9999"

// A key item is one of a kind, so it's either held or not. A supply is counted.
pub table Kind | label: Str   | plural: Str {
  character    | "Character"  | "Characters"
  door         | "Door"       | "Doors"
  key_item     | "Key item"   | "Key items"
  supply       | "Supply"     | "Supplies"
  flag         | "Story flag" | "Story flags"
}

pub type Look = hood | helmet | wizard | crown | cap
pub type Tint = teal | red | gold | violet | blue | green
pub type Emblem = key | coins | map | gem | potion | letter | sword | shield
pub type Backdrop = castle | vault | forest

pub table Override | label: Str {
  controls         | "Hide controls"
  camera           | "Borrow camera"
  bars             | "Letterbox"
  lights           | "Dim lights"
}

// Something that a scene can change, and how it is when the scene begins. Each kind uses only the
// fields that suit it.
pub data Thing {
  key id: Id,
  kind: Kind,
  name: Text,
  spot: Spot = Spot { column: 0, row: 0 },
  is_on: Bool = false,
  stock: Stock = 0,
  limit: Amount? = none,
  look: Look = :hood,
  tint: Tint = :teal,
  emblem: Emblem = :key,
}

pub data Walk { character: Id, to: Spot }

// A line with no speaker is the narrator's.
pub data Line { speaker: Id?, text: Text }
pub data Option { key id: Id, label: Text, need: Need? = none }

// `fallback` is the designer's pick of what a skip takes when the default is locked.
pub data Choice { prompt: Text, options: List<Option>, default: Id? = none, fallback: Id? = none }

// Opens or closes a door, sets or clears a flag, or gives or takes a key item.
pub data Switch { thing: Id, is_on: Bool }
pub data Transfer { supply: Id, amount: Amount, is_gift: Bool }

// What a player must have to pick an option. It takes nothing from them.
pub type Need = switch(Switch) | at_least(Minimum)
pub data Minimum { supply: Id, amount: Amount }

// A temporary change. `focus` is the character or door that a borrowed camera looks at.
pub data Hold { override: Override, focus: Id? = none, lasts_to_end: Bool = false }

pub type Event =
  | walk(Walk)
  | line(Line)
  | choice(Choice)
  | switch(Switch)
  | transfer(Transfer)
  | hold(Hold)

// `only_after` is the option that the player must have picked for this clip to play.
pub data Clip {
  key id: Id,
  start: Start,
  length: Length = 20,
  only_after: Id? = none,
  event: Event,
}

pub data Scene { title: Text, backdrop: Backdrop = :castle, things: List<Thing>, clips: List<Clip> }

pub Kind is Json
pub Look is Json
pub Tint is Json
pub Emblem is Json
pub Backdrop is Json
pub Override is Json
pub Thing is Json
pub Walk is Json
pub Line is Json
pub Option is Json
pub Choice is Json
pub Switch is Json
pub Transfer is Json
pub Minimum is Json
pub Need is Json { tag = :member("type") }
pub Hold is Json
pub Event is Json { tag = :member("type") }
pub Clip is Json
pub Scene is Json

pub fn Kind.is_switch(self) -> Bool { self is :door | :key_item | :flag }
pub fn Kind.is_on_stage(self) -> Bool { self is :character | :door }

pub fn switched(is_on: Bool) -> Setting {
  if is_on { :on } else { :off }
}

pub fn Need.subject(self) -> Id {
  match self {
    :switch(it) => it.thing
    :at_least(it) => it.supply
  }
}

// The options that need nothing.
pub fn Choice.free_options(self) -> List<Option> { @options.filter(option => option.need is none) }

// Whether the clip takes time. The rest happen in an instant, and their `length` isn't used.
pub fn Clip.has_length(self) -> Bool {
  match @event {
    :walk(_) | :line(_) => true
    :hold(hold) => not hold.lasts_to_end
    else => false
  }
}

pub fn Clip.end(self) -> Tick {
  if @has_length() { @start + @length } else { @start }
}

pub fn Clip.options(self) -> List<Option> {
  if @event is :choice(choice) { choice.options } else { [] }
}

spec fn Clip.offers(self, option: Id) -> Bool {
  @event is :choice(choice) and any it in choice.options { it.id == option }
}

// The thing that the clip is about.
pub fn Clip.subject(self) -> Id? {
  match @event {
    :walk(walk) => walk.character
    :line(line) => line.speaker
    :choice(_) => none
    :switch(switch) => switch.thing
    :transfer(transfer) => transfer.supply
    :hold(hold) => hold.focus
  }
}

pub fn Scene.thing(self, id: Id) -> read Thing? { @things.first_where(thing => thing.id == id) }
pub fn Scene.clip(self, id: Id) -> read Clip? { @clips.first_where(clip => clip.id == id) }
pub fn Scene.things_of(self, kind: Kind) -> List<Thing> { @things.filter(it => it.kind == kind) }

// The doors, items and flags. Only these can be given a lasting change, or be needed by an answer.
pub fn Scene.props(self) -> List<Thing> { @things.filter(it => it.kind != :character) }

// The choices, in the order that they're asked.
pub fn Scene.choices(self) -> List<Clip> {
  @clips.filter(clip => clip.event is :choice(_)).sorted_by(clip => clip.start)
}

pub fn Scene.choice_with(self, option: Id) -> read Clip? {
  claim if result is some(choice) { @clips.has(choice) and choice.offers(option) }
  claim (result is none) == every clip in @clips { not clip.offers(option) }

  @clips.first_where(clip => clip.event is :choice(it) and it.options.any(o => o.id == option))
}

// Things, clips and options all draw on one set of ids.
pub fn Scene.ids(self) -> List<Id> {
  claim if result.all_distinct(id => id) {
    @clips.all_distinct(clip => clip.id) and @things.all_distinct(thing => thing.id)
  }

  var ids = @things.map(thing => thing.id)
  for done, clip in @clips {
    invariant every it in @clips[..done] { ids.has(it.id) }

    ids.push(clip.id)
    ids.append(clip.options().map(option => option.id))
  }

  ids
}

pub fn Scene.limits(self) -> Limits {
  var limits = Limits()
  for thing in @things {
    if thing.limit is some(limit) { limits[thing.id] = limit }
  }

  limits
}

pub fn Scene.starting_world(self) -> World {
  // A change to a thing that a world lacks does nothing, so one that's left out would go unchecked.
  claim every thing in @things {
    if thing.kind == :supply { result.counts.has(thing.id) } else { result.settings.has(thing.id) }
  }

  claim if @things.all_distinct(thing => thing.id) {
    every thing in @things {
      match thing.kind {
        :supply => result.counts.get(thing.id) == thing.stock
        :character => result.settings.get(thing.id) == some(:at(thing.spot))
        else => result.settings.get(thing.id) == some(if thing.is_on { :on } else { :off })
      }
    }
  }

  var world = World {}
  for thing in @things {
    match thing.kind {
      :supply => world.counts[thing.id] = thing.stock
      :character => world.settings[thing.id] = :at(thing.spot)
      else => world.settings[thing.id] = switched(thing.is_on)
    }
  }

  world
}
