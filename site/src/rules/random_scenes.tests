// Builds scenes for generated tests, by making random edits as a designer would.
import ./building { at_least, having, question }
import ./compile { max_clips }
import ./editing
import ./scene { Clip, Event, Hold, Line, Override, Scene, Switch, Thing, Transfer, Walk }
import ./toll_scenes { coins, door, hero, key, toll_scene }
import ./world { Id, Spot }

const guard = 5
const tonics = 6
const warned = 7

// The model tries every way to answer the choices, so a scene is kept to this many.
const max_sheets = 64

// With so few values, clips often share a tick or a thing.
pub type Few = u8 where it < 6

pub type Sort = walk | line | gift | payment | switch | hold

pub data NewClip { sort: Sort, subject: Few, detail: Few, start: Few, branch: u8 }
pub data NewChoice { start: Few, branch: u8, default: Few }
pub data NewNeed { branch: u8, subject: Few, detail: Few, is_default: Bool }

pub type Edit =
  | add(NewClip)
  | add_choice(NewChoice)
  | add_need(NewNeed)
  | pick_fallback(branch: u8)
  | move(clip: u8, start: Few)
  | move_the_rest(clip: u8, start: Few)
  | resize(clip: u8, length: Few)
  | rebranch(clip: u8, branch: u8)
  | add_option(clip: u8)
  | remove_option(branch: u8)
  | remove(clip: u8)
  | start_as(thing: u8, value: Few)

// The choices, clips and needs come first, since edits alone would leave most branches empty.
// A supply has a limit if it has a room, which is how far that's above its starting amount.
pub data Recipe {
  choices: List<NewChoice>,
  clips: List<NewClip>,
  needs: List<NewNeed>,
  edits: List<Edit>,
  coin_room: Few?,
  tonic_room: Few?,
}

pub fn scene_from(recipe: Recipe) -> Scene {
  var scene = toll_scene()
  scene.things.extend([
    Thing { id: guard, kind: :character, name: "Guard", spot: Spot { column: 2, row: 1 } },
    Thing { id: tonics, kind: :supply, name: "Tonics" },
    Thing { id: warned, kind: :flag, name: "Warned", is_on: true },
  ])

  for (supply, room) in [(coins, recipe.coin_room), (tonics, recipe.tonic_room)] {
    thing = scene.thing(supply) else panic("it's in the cast")
    editing.replace_thing(edit scene, editing.with_limit(thing, thing.stock + (room else continue)))
  }

  additions = recipe.choices.map(it => Edit.add_choice(it)) + recipe.clips.map(it => Edit.add(it))
  for step in additions + recipe.needs.map(it => Edit.add_need(it)) + recipe.edits {
    var changed = scene
    make(edit changed, step)
    if changed.choices().any(it => it.options().all(option => option.need is not none)) { continue }
    if changed.clips.size <= max_clips and sheet_count(changed) <= max_sheets { scene = changed }
  }

  scene
}

fn sheet_count(scene: Scene) -> Int {
  var count = 1
  for choice in scene.choices() { count *= choice.options().size }
  count
}

fn event_of(sort: Sort, subject: Few, detail: Few) -> Event {
  (character, supply) = if subject % 2 == 0 { (hero, coins) } else { (guard, tonics) }
  match sort {
    :walk => :walk(Walk { character, to: Spot { column: detail, row: subject / 2 } })
    :line => :line(Line { speaker: if subject < 4 { character } else { none }, text: "Hello" })
    :gift => :transfer(Transfer { supply, amount: detail + 1, is_gift: true })
    :payment => :transfer(Transfer { supply, amount: 2 * detail + 1, is_gift: false })
    :switch => :switch(Switch { thing: [key, door, warned][subject % 3], is_on: detail % 2 == 0 })
    :hold => :hold(Hold { override: Override.all[subject % 4], lasts_to_end: detail == 0 })
  }
}

fn nth(ids: [Id], n: u8) -> Id? {
  if ids.is_empty() { none } else { ids[n % ids.size] }
}

// One of the options, or none for a clip that plays on every branch.
fn branch_from(choices: [Clip], n: u8) -> Id? {
  options = options_in(choices)
  options.get(n % (options.size + 2))
}

fn options_in(choices: [Clip]) -> List<Id> {
  choices.flat_map(clip => clip.options().map(option => option.id))
}

fn make(edit scene: Scene, step: Edit) {
  (clips, choices) = (scene.clips.map(clip => clip.id), scene.choices())
  match step {
    :add(NewClip { sort, subject, detail, start, branch }) => {
      clip = Clip { id: 0, start, length: detail + 1, event: event_of(sort, subject, detail) }
      id = editing.add_clip(edit scene, clip)
      editing.set_branch(edit scene, id, branch_from(choices, branch))
    }
    :add_choice(NewChoice { start, branch, default }) => {
      event = question(0, if default is 1 | 2 { default } else { none })
      id = editing.add_clip(edit scene, Clip { id: 0, start, event })
      editing.set_branch(edit scene, id, branch_from(choices, branch))
    }
    :add_need(NewNeed { branch, subject, detail, is_default }) => {
      option = nth(options_in(choices), branch) else return
      need = if subject < 3 {
        having([key, door, warned][subject], detail % 2 == 0)
      } else {
        at_least(if subject == 3 { tonics } else { coins }, 2 * detail + 1)
      }

      editing.set_need(edit scene, option, need)
      owner = scene.choice_with(option)?.id else return
      if is_default {
        editing.change_choice(edit scene, owner, it => it.default = option)
      }
    }
    :pick_fallback(n) => {
      option = nth(options_in(choices), n) else return
      editing.change_choice(edit scene, scene.choice_with(option)?.id else return, it => {
        if it.free_options().any(free => free.id == option) { it.fallback = option }
      })
    }
    :move(n, start) => editing.move_clip(edit scene, nth(clips, n) else return, start)
    :move_the_rest(n, start) =>
      editing.move_with_the_rest(edit scene, nth(clips, n) else return, start)
    :resize(n, length) => editing.resize_clip(edit scene, nth(clips, n) else return, length)
    :rebranch(n, branch) => {
      clip = copy (scene.clip(nth(clips, n) else return) else return)
      option = branch_from(editing.possible_parents(scene, clip), branch)
      editing.set_branch(edit scene, clip.id, option)
    }
    :add_option(n) =>
      _ = editing.add_option(edit scene, nth(choices.map(it => it.id), n) else return, "More")
    :remove_option(n) => editing.remove_option(edit scene, nth(options_in(choices), n) else return)
    :remove(n) => editing.remove_clip(edit scene, nth(clips, n) else return)
    :start_as(n, value) => {
      thing = editing.with_stock(scene.things[n % scene.things.size], value)
      editing.replace_thing(edit scene, Thing { ..thing, is_on: value % 2 == 1 })
    }
  }
}
