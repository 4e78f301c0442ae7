// The edits that a designer makes to a scene. Each keeps a choice and its branches together.
import ./compile { earliest_after }
import ./scene {
  Switch, Transfer, longest_clip, Choice, Clip, Event, Kind, Look, Minimum, Need, Option, Scene,
  Start, Thing, Tint, latest_start, max_amount, max_options, min_options,
}
import ./script { Tick }
import ./world { Id, Spot, columns, rows }

fn unused_id(scene: Scene) -> Id {
  used = Set.of(scene.ids())
  var id = 1
  while used.has(id) { id += 1 }
  id
}

// Each new thing of a kind gets a place and a look of its own, so that none hides another.
pub fn add_thing(edit scene: Scene, kind: Kind) -> Id {
  id = unused_id(scene)
  count = scene.things_of(kind).size
  scene.things.push(Thing {
    id,
    kind,
    name: "{kind.label} {count + 1}",
    spot: Spot {
      column: (3 + count * 3) % columns,
      row: if kind == :door { 0 } else { (2 + count) % rows },
    },
    look: Look.all[count % Look.all.size],
    tint: Tint.all[count % Tint.all.size],
    emblem: if kind == :supply { :coins } else { :key },
  })

  id
}

pub fn replace_thing(edit scene: Scene, thing: Thing) {
  if edit scene.things.first_where(it => it.id == thing.id) is some(found) { found = thing }
}

// A supply can't start over its limit, so whichever of the two is being edited stops at the other.
pub fn with_stock(supply: Thing, wanted: Int) -> Thing {
  claim result == Thing { ..supply, stock: result.stock }
  claim result.stock == max(0, min(wanted, supply.limit else 9999))

  Thing { ..supply, stock: wanted.clamp(0, supply.limit else max_amount) }
}

pub fn with_limit(supply: Thing, wanted: Int) -> Thing {
  claim result == Thing { ..supply, limit: result.limit }
  claim result.limit is some(limit) and limit == max(max(1, supply.stock), min(wanted, 9999))

  Thing { ..supply, limit: wanted.clamp(max(supply.stock, 1), max_amount) }
}

// The clips that are about the thing go with it, and so do the needs on it.
pub fn remove_thing(edit scene: Scene, id: Id) {
  scene.things.retain(thing => thing.id != id)
  scene.clips.retain(clip => clip.subject() != id)
  for edit clip in scene.clips {
    if edit clip.event is :choice(choice) {
      for edit option in choice.options {
        if option.need?.subject() == id { option.need = none }
      }
    }
  }
}

// A choice's options are given fresh ids, and its default and fallback follow them.
pub fn add_clip(edit scene: Scene, clip: Clip) -> Id {
  id = unused_id(scene)
  var added = Clip { ..clip, id }
  if edit added.event is :choice(choice) { choice = Choice { prompt: choice.prompt, options: [] } }
  scene.clips.push(added)

  if clip.event is :choice(original) {
    for option in original.options {
      new_option = add_option(edit scene, id, option.label)
      set_need(edit scene, new_option else continue, option.need)
      change_choice(edit scene, id, it => {
        if original.default == option.id { it.default = new_option }
        if original.fallback == option.id { it.fallback = new_option }
      })
    }
  }

  id
}

pub fn change_clip(edit scene: Scene, id: Id, change: fn(edit Clip)) {
  if edit scene.clips.first_where(clip => clip.id == id) is some(clip) { change(edit clip) }
}

pub fn change_choice(edit scene: Scene, id: Id, change: fn(edit Choice)) {
  change_clip(edit scene, id, clip => if edit clip.event is :choice(choice) { change(edit choice) })
}

// The clips that play only after one of these options, directly or through further choices.
fn clips_under(scene: Scene, options: [Id]) -> List<Id> {
  scene.clips
    .filter(clip => clip.only_after is some(option) and options.has(option))
    .flat_map(clip => family(scene, clip))
}

// A clip, with all that's on its branches if it's a choice.
pub fn family(scene: Scene, clip: Clip) -> List<Id> {
  options = clip.options().map(option => option.id)
  if options.is_empty() { [clip.id] } else { [clip.id] + clips_under(scene, options) }
}

pub fn remove_clip(edit scene: Scene, id: Id) {
  doomed = family(scene, scene.clip(id) else return)
  scene.clips.retain(clip => not doomed.has(clip.id))
}

pub fn resize_clip(edit scene: Scene, id: Id, length: Tick) {
  change_clip(edit scene, id, clip => clip.length = length.clamp(1, longest_clip))
}

// The likeliest lasting change to a thing, which is the opposite of how it starts.
pub fn lasting_change(thing: Thing) -> Event {
  if thing.kind == :supply {
    return :transfer(Transfer { supply: thing.id, amount: 1, is_gift: true })
  }

  :switch(Switch { thing: thing.id, is_on: not thing.is_on })
}

// Give, Open and Set are one direction, and their opposites are the other.
spec fn gives(event: Event) -> Bool {
  (event is :switch(switch) and switch.is_on) or (event is :transfer(transfer) and transfer.is_gift)
}

// The same lasting change, made to another thing.
pub fn with_subject(event: Event, thing: Thing) -> Event {
  require event is :switch(_) | :transfer(_)

  // Taking never turns into giving, or giving into taking.
  claim gives(result) == gives(event)

  // Only a supply has an amount to keep.
  claim if thing.kind == :supply {
    result is :transfer(now)
      and now.supply == thing.id
      and now.amount == if event is :transfer(before) { before.amount } else { 1 }
  } else {
    result is :switch(now) and now.thing == thing.id
  }

  (is_gift, amount) = match event {
    :switch(switch) => (switch.is_on, 1)
    :transfer(transfer) => (transfer.is_gift, transfer.amount)
    else => panic("only a lasting change has a direction")
  }

  if thing.kind == :supply {
    return :transfer(Transfer { supply: thing.id, amount, is_gift })
  }

  :switch(Switch { thing: thing.id, is_on: is_gift })
}

// Moves a clip and its family as near to `start` as they can go.
pub fn move_clip(edit scene: Scene, id: Id, start: Tick) {
  clip = scene.clip(id) else return
  shift(edit scene, family(scene, clip), start - clip.start)
}

// Moves a clip along with everything that starts at or after it, to open or close a gap.
pub fn move_with_the_rest(edit scene: Scene, id: Id, start: Tick) {
  spec before = old scene.clips

  // No later clip is left behind, on any branch, and no earlier one moves.
  claim if before.all_distinct(clip => clip.id) {
    scene.clips.size == before.size and every chosen, leader in before {
      if leader.id == id {
        every at, clip in before {
          scene.clips[at].start - clip.start
            == if clip.start >= leader.start { scene.clips[chosen].start - leader.start } else { 0 }
        }
      }
    }
  }

  from = scene.clip(id)?.start else return
  shift(
    edit scene,
    scene.clips.filter(clip => clip.start >= from).map(clip => clip.id),
    start - from,
  )
}

// How a clip is being dragged: by itself, with all that follows it, or by its end.
pub type Grip = body | with_the_rest | end

pub fn drag_clip(edit scene: Scene, id: Id, grip: Grip, distance: Tick) {
  clip = copy (scene.clip(id) else return)
  match grip {
    :body => move_clip(edit scene, id, clip.start + distance)
    :with_the_rest => move_with_the_rest(edit scene, id, clip.start + distance)
    :end => if clip.has_length() { resize_clip(edit scene, id, clip.length + distance) }
  }
}

fn shift(edit scene: Scene, ids: [Id], wanted: Tick) {
  moving = scene.clips.filter(clip => ids.has(clip.id))
  least = moving.map(clip => earliest_start(scene, clip, ids) - clip.start).max() else return
  most = moving.map(clip => latest_start - clip.start).min() else return
  distance = min(max(wanted, least), most)
  for edit clip in scene.clips {
    if ids.has(clip.id) { clip.start += distance }
  }
}

// A clip can't pass the choice that it depends on, unless that's moving too.
fn earliest_start(scene: Scene, clip: Clip, moving: [Id]) -> Tick {
  choice = scene.choice_with(clip.only_after else return 0) else return 0
  if moving.has(choice.id) { 0 } else { earliest_after(choice, clip) }
}

// The choices on whose branches a clip could be put.
pub fn possible_parents(scene: Scene, clip: Clip) -> List<Clip> {
  own = family(scene, clip)
  scene.choices().filter(choice => not own.has(choice.id))
}

// Puts a clip on a branch, or on all of them. If it was before that choice, it moves up to it.
pub fn set_branch(edit scene: Scene, id: Id, option: Id?) {
  start = scene.clip(id)?.start else return
  change_clip(edit scene, id, clip => clip.only_after = option)
  move_clip(edit scene, id, start)
}

pub fn add_option(edit scene: Scene, id: Id, label: Str) -> Id? {
  if (try scene.clip(id)).options().size >= max_options { return none }
  option = Option { id: unused_id(scene), label }
  change_choice(edit scene, id, choice => choice.options.push(option))
  option.id
}

// A need on the thing, which keeps as much of the earlier one as suits it.
pub fn need_on(thing: Thing, earlier: Need?) -> Need {
  if thing.kind == :supply {
    amount = if earlier is some(:at_least(it)) { it.amount } else { 1 }
    return :at_least(Minimum { supply: thing.id, amount })
  }

  :switch(Switch {
    thing: thing.id,
    is_on: earlier is not some(:switch(Switch { is_on: false, .. })),
  })
}

// An option that needs something can't stay the fallback.
pub fn set_need(edit scene: Scene, option: Id, need: Need?) {
  owner = scene.choice_with(option)?.id else return
  change_choice(edit scene, owner, choice => {
    if edit choice.options.first_where(it => it.id == option) is some(found) { found.need = need }
    if need is not none and choice.fallback == option { choice.fallback = none }
  })
}

// The clips on the option's branch go with it.
pub fn remove_option(edit scene: Scene, option: Id) {
  owner = copy (scene.choice_with(option) else return)
  if owner.options().size <= min_options { return }

  doomed = clips_under(scene, [option])
  scene.clips.retain(clip => not doomed.has(clip.id))
  change_choice(edit scene, owner.id, choice => {
    choice.options.retain(it => it.id != option)
    if choice.default == option { choice.default = none }
    if choice.fallback == option { choice.fallback = none }
  })
}
