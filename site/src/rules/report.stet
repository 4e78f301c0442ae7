// Puts a skip list and a comparison into words.
import fields
import ./audit { Audit }
import ./branches { Fork, Sway }
import ./net { Net }
import ./scene { Override, Scene, Thing, switched }
import ./script { Lock, Picks, State }
import ./wording {
  branch_name, label_of, name, name_of, spot_name, state_of, switch_state, switch_verb,
}
import ./world { Id, World }

// `is_already_so` marks a door, flag or key item that's as it should be, which the skip leaves.
pub data Entry { thing: Thing, text: Text, is_already_so: Bool = false }

pub fn entries(scene: Scene, changes: Net, now: World) -> List<Entry> {
  // What the player carries matters most, so it comes first.
  things = scene.things.sorted_by(thing => thing.kind.is_on_stage())
  things.flat_map(
    thing => trade_entries(thing, changes, now) + setting_entries(thing, changes, now)
  )
}

fn trade_entries(thing: Thing, changes: Net, now: World) -> List<Entry> {
  trade = changes.trades.get(thing.id) else return []
  steps = [("Take", trade.spend), ("Give", trade.gain)]
    .filter(((_, count)) => count > 0)
    .map(((verb, count)) => Entry { thing, text: "{verb} {count} {name(thing)}" })

  held = now.count(thing.id)
  (dropped, left) = (trade.dropped(held), trade.applied_to(held))
  if dropped == 0 { return steps }
  steps + [Entry { thing, text: "Drop {dropped} {name(thing)}, to leave {left}" }]
}

fn setting_entries(thing: Thing, changes: Net, now: World) -> List<Entry> {
  setting = changes.settings.get(thing.id) else return []
  if setting is :at(spot) {
    return [Entry { thing, text: "Put {name(thing)} at {spot_name(spot)}" }]
  }

  text = "{switch_verb(thing.kind, setting == :on)} {name(thing)}"
  [Entry { thing, text, is_already_so: now.settings.get(thing.id) == setting }]
}

pub spec fn makes(scene: Scene, id: Id, override: Override) -> Bool {
  scene.clip(id) is some(clip) and clip.event is :hold(hold) and hold.override == override
}

// The kinds of temporary change that these clips make, with each kind once.
pub fn overrides_of(scene: Scene, clips: [Id]) -> List<Override> {
  claim every override: Override {
    result.count_of(override) == if any id in clips { makes(scene, id, override) } { 1 } else { 0 }
  }

  Override.all.filter(override => {
    clips.any(id => scene.clip(id)?.event is some(:hold(hold)) and hold.override == override)
  })
}

pub table undo_text(override: Override) -> Str {
  :controls => "Show the controls"
  :camera   => "Give back the camera"
  :bars     => "Remove the letterbox"
  :lights   => "Bring up the lights"
}

// How a skip settles a choice that's still to come. A fallback has the lock on the default.
pub type Ruling = by_default | by_fallback(Lock) | by_player | any_will_do | must_ask
pub data Pending { key choice: Id, option: Id, ruling: Ruling }

pub fn pending_choices(audit: Audit, played: Size, picks: Picks) -> List<Pending> {
  audit.script.cues[played..].filter_map(cue => {
    :ask(question) = cue.action else return none
    if not cue.plays(picks) { return none }
    option = try picks.get(cue.clip)
    ruling: Ruling = if question.default == option {
      :by_default
    } else if question.locks.first_where(lock => question.default == lock.option) is some(lock) {
      :by_fallback(lock)
    } else if audit.answers.get(cue.clip) == option {
      :by_player
    } else if audit.marks.has(cue.clip) {
      :must_ask
    } else {
      :any_will_do
    }

    Pending { choice: cue.clip, option, ruling }
  })
}

// `other` is how things stand after one of the careless ways to skip.
pub data Row { id: Text, name: Text, watched: Text, skipped: Text, other: Text }
pub Row is fields.Fields

pub fn rows(scene: Scene, watched: State, skipped: State, other: State) -> List<Row> {
  lasting = scene.things.sorted_by(thing => thing.kind.is_on_stage()).map(thing => Row {
    id: "{thing.id}",
    name: name(thing),
    watched: state_of(thing, watched.world),
    skipped: state_of(thing, skipped.world),
    other: state_of(thing, other.world),
  })

  temporary = Row {
    id: "temporary",
    name: "Temporary",
    watched: leftovers(watched),
    skipped: leftovers(skipped),
    other: leftovers(other),
  }

  lasting + [temporary]
}

fn leftovers(state: State) -> Text {
  if state.held.is_empty() { "undone" } else { "{state.held.size} left on" }
}

// Says what hangs on a choice, as in "Coins: 12 or 4".
pub fn stakes(scene: Scene, fork: Fork) -> List<Text> {
  start = scene.starting_world()
  endings = (fork.one.changes.applied_to(start), fork.other.changes.applied_to(start))
  scene.things.filter_map(thing => {
    if fork.one.changes.treats_alike(fork.other.changes, thing.id, thing.limit) { return none }
    (one, other) = (state_of(thing, endings.0), state_of(thing, endings.1))
    if one != other { return "{name(thing)}: {one} or {other}" }
    "{name(thing)}: {one} either way, but only because of how the scene starts"
  })
}

pub fn sway_text(scene: Scene, sway: Sway) -> Text {
  (clip, choice) = (label_of(scene, sway.clip), label_of(scene, sway.needed_at))
  "“{clip}” changes {name_of(scene, sway.thing)}, which is needed at “{choice}”"
}
