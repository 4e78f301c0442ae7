// Builds scenes by random edits, and checks the audit against a plain model that reads the clips.
import ./audit { Audit, Boundary, boundaries }
import ./branches { with_pick }
import ./compile { compile, max_clips }
import ./editing
import ./fixtures { door, key, question, toll_scene, transfer, walk_to }
import ./scene { Clip, Event, Hold, Scene, Switch }
import ./script { Picks, State }
import ./world { Id, World }

type Few = u8 where it < 6

type Edit =
  | add(what: Few, detail: Few, start: Few, branch: Few)
  | add_choice(start: Few, branch: Few, default: Few)
  | move(clip: Few, start: Few)
  | move_the_rest(clip: Few, start: Few)
  | rebranch(clip: Few, branch: Few)
  | add_option(clip: Few)
  | remove_option(branch: Few)
  | remove(clip: Few)

fn event_of(what: Few, detail: Few) -> Event {
  match what {
    0 => walk_to(detail)
    1 => transfer(detail + 1)
    2 => transfer(-2 * Int(detail) - 1)
    3 => :switch(Switch { thing: key, is_on: detail % 2 == 0 })
    4 => :switch(Switch { thing: door, is_on: detail % 2 == 0 })
    else => :hold(Hold { override: :camera, lasts_to_end: detail == 0 })
  }
}

fn nth(ids: [Id], n: Few) -> Id? {
  if ids.is_empty() { none } else { ids[n % ids.size] }
}

fn make(edit scene: Scene, step: Edit) {
  // The page refuses to add to a scene that's full.
  if scene.clips.size == max_clips and step is :add(_, _, _, _) | :add_choice(_, _, _) { return }

  clips = scene.clips.map(clip => clip.id)
  options = scene.clips.flat_map(clip => clip.options().map(option => option.id))
  match step {
    :add(what, detail, start, branch) => {
      clip = Clip { id: 0, start, length: detail + 1, event: event_of(what, detail) }
      id = editing.add_clip(edit scene, clip)
      editing.set_branch(edit scene, id, options.get(branch))
    }
    :add_choice(start, branch, default) => if scene.choices().size < 3 {
      event = question(0, if default is 1 | 2 { default } else { none })
      id = editing.add_clip(edit scene, Clip { id: 0, start, event })
      editing.set_branch(edit scene, id, options.get(branch))
    }
    :move(n, start) => editing.move_clip(edit scene, nth(clips, n) else return, start)
    :move_the_rest(n, start) =>
      editing.move_with_the_rest(edit scene, nth(clips, n) else return, start)
    :rebranch(n, branch) => {
      clip = copy (scene.clip(nth(clips, n) else return) else return)
      allowed = editing.possible_parents(scene, clip).flat_map(it => it.options().map(o => o.id))
      editing.set_branch(edit scene, clip.id, allowed.get(branch))
    }
    :add_option(n) => _ =
      editing.add_option(edit scene, nth(scene.choices().map(it => it.id), n) else return, "More")
    :remove_option(n) => editing.remove_option(edit scene, nth(options, n) else return)
    :remove(n) => editing.remove_clip(edit scene, nth(clips, n) else return)
  }
}

fn model_plays(scene: Scene, clip: Clip, picks: Picks) -> Bool {
  option = clip.only_after else return true
  choice = scene.choice_with(option) else panic("the scene compiled")
  picks.get(choice.id) == option and model_plays(scene, choice, picks)
}

// Goes through the scene a tick at a time.
fn model_ending(scene: Scene, picks: Picks) -> World {
  var world = scene.starting_world()
  last_tick = scene.clips.map(clip => clip.end()).max() else 0
  for tick in 0..=last_tick {
    for clip in scene.clips {
      if clip.end() != tick or not model_plays(scene, clip, picks) { continue }
      match clip.event {
        :walk(it) => world.settings[it.character] = :at(it.to)
        :switch(it) => world.settings[it.thing] = if it.is_on { :on } else { :off }
        :transfer(it) => {
          gain = if it.is_gift { Int(it.amount) } else { -it.amount }
          world.counts[it.supply] = max(world.counts[it.supply] + gain, 0)
        }
        else => {}
      }
    }
  }

  world
}

// A clip that starts on the same tick as a choice waits for its answer.
fn model_held(scene: Scene, picks: Picks, at: Boundary) -> List<Id> {
  in_force = scene.clips.filter(clip => {
    :hold(hold) = clip.event else return false
    has_begun = clip.start < at.time or (clip.start == at.time and at.waiting_at is none)
    has_begun and (hold.lasts_to_end or clip.end() > at.time) and model_plays(scene, clip, picks)
  })

  in_force.map(clip => clip.id).sorted()
}

// Every way to answer every choice, even one that's never reached.
fn every_answer_sheet(scene: Scene) -> List<Picks> {
  var sheets: List<Picks> = [Picks()]
  for choice in scene.choices() {
    sheets =
      sheets.flat_map(sheet => choice.options().map(it => with_pick(sheet, choice.id, it.id)))
  }

  sheets
}

// The player keeps the answers that they've given, and a default overrides any other.
fn with_defaults(scene: Scene, take sheet: Picks, at: Boundary) -> Picks {
  for clip in scene.choices() {
    is_to_come = clip.start > at.time or (clip.start == at.time and is_waiting_for(scene, clip, at))
    if is_to_come and clip.event is :choice(it) and it.default is some(default) {
      sheet[clip.id] = default
    }
  }

  sheet
}

fn is_waiting_for(scene: Scene, clip: Clip, at: Boundary) -> Bool {
  order = scene.choices().map(it => it.id)
  (order.find(at.waiting_at else return false) else 0) <= (order.find(clip.id) else 0)
}

test "a skip that doesn't stop to ask ends as the model does, whatever it had to guess" (
  steps: List<Edit>,
) {
  set_time_limit(120s)
  var scene = toll_scene()
  for step in steps { make(edit scene, step) }

  audit = Audit(compile(scene), scene.starting_world())
  for sheet in every_answer_sheet(scene) {
    ending = model_ending(scene, sheet)
    expect audit.branches.count(it => it.picks.all((id, option) => sheet.get(id) == option)) == 1
    expect audit.script.watch(audit.start, sheet).world == ending

    for at in boundaries(audit.script, sheet) {
      comparison = audit.compare(at.played, sheet, :list)
      expect comparison.verdict() != :differs
      expect comparison.list.undo.sorted() == model_held(scene, sheet, at)
      if comparison.stop is none {
        expect comparison.skipped
          == State { world: model_ending(scene, with_defaults(scene, sheet, at)) }
      }
    }
  }
}

test "a choice is marked just when changing that answer alone can change the ending" (
  steps: List<Edit>,
) {
  set_time_limit(120s)
  var scene = toll_scene()
  for step in steps { make(edit scene, step) }

  (audit, sheets) = (Audit(compile(scene), scene.starting_world()), every_answer_sheet(scene))
  for clip in scene.choices() {
    :choice(choice) = clip.event else continue
    matters = sheets.any(sheet => choice.options.any(option => {
      model_ending(scene, sheet) != model_ending(scene, with_pick(sheet, clip.id, option.id))
    }))

    expect audit.missing.has(clip.id) == (matters and choice.default is none)
  }
}
