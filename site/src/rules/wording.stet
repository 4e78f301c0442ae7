// The words for times, places, things and clips.
import unicode
import ./scene { Clip, Kind, Need, Scene, Thing }
import ./script { Picks, Tick, ticks_per_second }
import ./world { Column, Id, Spot, World }

pub fn seconds(time: Tick) -> Text { "{time / ticks_per_second}.{time % ticks_per_second}s" }

pub fn column_name(column: Column) -> Text { "{Char(u8('A' + column))}" }

pub fn spot_name(spot: Spot) -> Text { "{column_name(spot.column)}{spot.row + 1}" }

pub fn or_else(text: Str, stand_in: Str) -> Text {
  if unicode.trim(text).is_empty() { stand_in } else { text }
}

pub fn name(thing: Thing) -> Text {
  or_else(thing.name, "Unnamed {thing.kind.label.lower_ascii()}")
}

pub fn name_of(scene: Scene, id: Id) -> Text { name(scene.thing(id) else return "Nobody") }

pub fn title(scene: Scene) -> Text { or_else(scene.title, "Untitled scene") }

pub table switch_verb(kind: Kind, is_on: Bool) -> Str {
  :door     | true  => "Open"
  :door     | false => "Close"
  :key_item | true  => "Give"
  :key_item | false => "Take"
  _         | true  => "Set"
  _         | false => "Clear"
}

pub table switch_state(kind: Kind, is_on: Bool) -> Str {
  :door     | true  => "open"
  :door     | false => "closed"
  :key_item | true  => "held"
  :key_item | false => "not held"
  _         | true  => "set"
  _         | false => "not set"
}

// How a thing is in a world, such as "open", "7" or "at C2".
pub fn state_of(thing: Thing, world: World) -> Text {
  if world.counts.get(thing.id) is some(count) { return "{count}" }
  match world.setting(thing.id) {
    :on => switch_state(thing.kind, true)
    :off => switch_state(thing.kind, false)
    :at(spot) => "at {spot_name(spot)}"
    :walking => "mid-walk"
  }
}

// How a thing starts, with its limit if it has one, as in "2 of 3".
pub fn start_of(thing: Thing, start: World) -> Text {
  state = state_of(thing, start)
  if thing.limit is some(limit) { "{state} of {limit}" } else { state }
}

// What an answer needs, such as "5 Coins" or "Stairs open".
pub fn need_text(scene: Scene, need: Need) -> Text {
  subject = name_of(scene, need.subject())
  match need {
    :switch(it) => "{subject} {switch_state(scene.thing(it.thing)?.kind else Kind.flag, it.is_on)}"
    :at_least(it) => "{it.amount} {subject}"
  }
}

pub fn clip_label(scene: Scene, clip: Clip) -> Text {
  subject = clip.subject().map(id => name_of(scene, id))
  match clip.event {
    :walk(walk) => "{subject else ""} to {spot_name(walk.to)}"
    :line(line) => "{subject else "Narrator"}: {or_else(line.text, "…")}"
    :choice(choice) => or_else(choice.prompt, "Untitled choice")
    :switch(switch) => {
      kind = scene.thing(switch.thing)?.kind else Kind.flag
      "{switch_verb(kind, switch.is_on)} {subject else ""}"
    }
    :transfer(it) => "{if it.is_gift { "Give" } else { "Take" }} {it.amount} {subject else ""}"
    :hold(hold) if hold.override == :camera and subject is some(focus) => "Camera on {focus}"
    :hold(hold) => hold.override.label
  }
}

pub fn label_of(scene: Scene, clip: Id) -> Text {
  clip_label(scene, scene.clip(clip) else return "")
}

pub fn option_label(scene: Scene, option: Id) -> Text {
  options = scene.choice_with(option)?.options() else []
  at = options.find_where(it => it.id == option) else return ""
  or_else(options[at].label, "Answer {at + 1}")
}

pub fn branch_name(scene: Scene, picks: Picks) -> Text {
  if picks.is_empty() { return "The whole scene" }
  picks.values().map(option => option_label(scene, option)).join(" › ")
}
