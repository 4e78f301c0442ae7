// A plain model that reads the clips, against which the audit of random scenes is checked.
import ./audit { Boundary, boundaries }
import ./branches { with_pick }
import ./building { audit_of }
import ./locks { locks_at }
import ./players { Access, access_to }
import ./random_scenes { Recipe, scene_from }
import ./scene { Clip, Scene, Stock, Thing, max_amount }
import ./script { Lock, Picks, State }
import ./world { Id, Spot, World }

fn model_plays(scene: Scene, clip: Clip, picks: Picks) -> Bool {
  option = clip.only_after else return true
  choice = scene.choice_with(option) else panic("the scene compiled")
  picks.get(choice.id) == option and model_plays(scene, choice, picks)
}

fn model_ending(scene: Scene, picks: Picks) -> World {
  model_world_before(scene, picks, (scene.clips.map(clip => clip.end()).max() else 0) + 1)
}

// Goes through the scene a tick at a time.
fn model_world_before(scene: Scene, picks: Picks, time: Int) -> World {
  var world = scene.starting_world()
  for tick in 0..time {
    for clip in scene.clips {
      if clip.end() != tick or not model_plays(scene, clip, picks) { continue }
      match clip.event {
        :walk(it) => world.settings[it.character] = :at(it.to)
        :switch(it) => world.settings[it.thing] = if it.is_on { :on } else { :off }
        :transfer(it) => {
          gain = if it.is_gift { Int(it.amount) } else { -it.amount }
          count = max(world.counts[it.supply] + gain, 0)
          world.counts[it.supply] = min(count, scene.thing(it.supply)?.limit else count)
        }
        else => {}
      }
    }
  }

  world
}

fn model_locks(scene: Scene, picks: Picks, choice: Clip) -> List<Lock> {
  if choice.options().all(option => option.need is none) { return [] }
  world = model_world_before(scene, picks, choice.start)
  choice.options().filter_map(option => {
    need = try option.need
    is_met = match need {
      :switch(it) => world.settings[it.thing] == if it.is_on { :on } else { :off }
      :at_least(it) => world.counts[it.supply] >= it.amount
    }

    if is_met { none } else { Lock { option: option.id, need } }
  })
}

fn is_shut(scene: Scene, picks: Picks, choice: Clip, option: Id) -> Bool {
  model_locks(scene, picks, choice).any(lock => lock.option == option)
}

fn first_free(choice: Clip) -> Id {
  choice.options().first_where(option => option.need is none)?.id else panic("the scene compiled")
}

// A clip that starts on the same tick as a choice waits for its answer.
fn model_held(scene: Scene, picks: Picks, at: Boundary) -> List<Id> {
  in_force = scene.clips.filter(clip => {
    :hold(hold) = clip.event else return false
    has_begun = clip.start < at.time or (clip.start == at.time and at.waiting_at is none)
    has_begun and (hold.lasts_to_end or clip.end() > at.time) and model_plays(scene, clip, picks)
  })

  in_force.map(clip => clip.id).sorted()
}

// Every way to answer every choice, even one that's never reached.
pub fn every_answer_sheet(scene: Scene) -> List<Picks> {
  var sheets: List<Picks> = [Picks()]
  for choice in scene.choices() {
    sheets =
      sheets.flat_map(sheet => choice.options().map(it => with_pick(sheet, choice.id, it.id)))
  }

  sheets
}

// The answers to just those choices that are asked.
fn reached(scene: Scene, sheet: Picks) -> Picks {
  asked = scene.choices().filter(choice => model_plays(scene, choice, sheet))
  Map.of(asked, choice => (choice.id, sheet[choice.id]))
}

// The player keeps the answers that they've given, and a default or its fallback overrides any
// other.
fn with_defaults(scene: Scene, take sheet: Picks, at: Boundary) -> Picks {
  for clip in scene.choices() {
    is_to_come = clip.start > at.time or (clip.start == at.time and is_waiting_for(scene, clip, at))
    if is_to_come and clip.event is :choice(it) and it.default is some(default) {
      fallback = it.fallback else first_free(clip)
      sheet[clip.id] = if is_shut(scene, sheet, clip, default) { fallback } else { default }
    }
  }

  sheet
}

fn is_waiting_for(scene: Scene, clip: Clip, at: Boundary) -> Bool {
  order = scene.choices().map(it => it.id)
  (order.find(at.waiting_at else return false) else 0) <= (order.find(clip.id) else 0)
}

test "a skip that doesn't stop to ask ends as the model does, whatever it had to guess" (
  recipe: Recipe,
) {
  set_time_limit(120s)
  scene = scene_from(recipe)
  audit = audit_of(scene)
  sheets = every_answer_sheet(scene)
  expect audit.branches.all(it => sheets.any(sheet => it.picks == reached(scene, sheet)))
  for sheet in sheets {
    ending = model_ending(scene, sheet)
    expect audit.branches.count(it => it.picks.all((id, option) => sheet.get(id) == option)) == 1
    expect audit.script.watch(audit.start, sheet).world == ending

    for at in boundaries(audit.script, sheet) {
      comparison = audit.compare(at.played, sheet, :list)
      expect comparison.verdict() != :differs
      expect comparison.list.undo.sorted() == model_held(scene, sheet, at)
      for choice in scene.choices() {
        is_to_come = choice.start > at.time or is_waiting_for(scene, choice, at)
        taken = comparison.list.picks
        if is_to_come and model_plays(scene, choice, taken) {
          expect not is_shut(scene, taken, choice, taken[choice.id])
        }
      }

      if comparison.stop is none {
        expect comparison.skipped
          == State { world: model_ending(scene, with_defaults(scene, sheet, at)) }
      }
    }
  }
}

test "a skip asks each marked choice on its way, and ends as the model does with those answers" (
  recipe: Recipe,
) {
  set_time_limit(120s)
  scene = scene_from(recipe)
  audit = audit_of(scene)
  before_it_all = Boundary { time: -1, played: 0 }
  for wanted in every_answer_sheet(scene) {
    var answers = Picks(), sheet = wanted
    while audit.with_answers(answers).compare(0, Picks(), :list).stop is some(choice) {
      expect audit.marks.has(choice) and not answers.has(choice)
      answers[choice] = sheet[choice]

      // A locked answer gets the skip no further, so the player has to pick another.
      clip = scene.clip(choice) else panic("a skip stops at a choice")
      if is_shut(scene, with_defaults(scene, sheet, before_it_all), clip, sheet[choice]) {
        expect audit.with_answers(answers).compare(0, Picks(), :list).stop == choice
        sheet[choice] = first_free(clip)
        answers[choice] = sheet[choice]
      }
    }

    comparison = audit.with_answers(answers).compare(0, Picks(), :list)
    on_the_way = reached(scene, comparison.list.picks).filter((id, _) => audit.marks.has(id))
    expect answers.keys() == on_the_way.keys() and answers == on_the_way
    expect comparison.skipped.world
      == model_ending(scene, with_defaults(scene, sheet, before_it_all))
  }
}

// The thing for a player who arrives with `stock` of it, or with its limit if that's less.
pub fn stocked(thing: Thing, stock: Stock) -> Thing {
  Thing { ..thing, stock: min(stock, thing.limit else stock) }
}

// The endings for a player who arrives with nothing, for one who has everything and finds the cast
// elsewhere, and for one with each count under a limit. Any difference between two answers shows in
// at least one of them.
fn model_endings(scene: Scene, picks: Picks) -> List<World> {
  var arrivals: List<(Int, Bool, Int)> = [(0, false, 0), (max_amount, true, 1)]
  for stock in 1..(scene.things.filter_map(it => it.limit).max() else 0) {
    arrivals.push((stock, false, 0))
  }

  arrivals.map(((stock, is_on, column)) => {
    spot = Spot { column, row: 0 }
    things = scene.things.map(it => Thing { ..stocked(it, stock), is_on, spot })
    model_ending(Scene { ..scene, things }, picks)
  })
}

fn is_under(scene: Scene, clip: Clip, choice: Id) -> Bool {
  parent = scene.choice_with(clip.only_after else return false) else panic("the scene compiled")
  parent.id == choice or is_under(scene, parent, choice)
}

fn model_sways(scene: Scene, choice: Id) -> Bool {
  changes = scene.clips.filter(clip => clip.event is :switch(_) | :transfer(_))
  changes.any(
    clip => is_under(scene, clip, choice) and scene.choices().any(later => {
      later.start > clip.start and later.options().any(it => it.need?.subject() == clip.subject())
    })
  )
}

test "a choice is marked just when its answer can change some player's ending or a later need" (
  recipe: Recipe,
) {
  set_time_limit(120s)
  scene = scene_from(recipe)
  (audit, sheets) = (audit_of(scene), every_answer_sheet(scene))
  for clip in scene.choices() {
    :choice(choice) = clip.event else continue
    matters = sheets.any(sheet => choice.options.any(option => {
      model_endings(scene, sheet) != model_endings(scene, with_pick(sheet, clip.id, option.id))
    }))

    expect audit.marks.has(clip.id)
      == ((matters or model_sways(scene, clip.id)) and choice.default is none)
  }
}

fn first_failed(scene: Scene, picks: Picks) -> Lock? {
  asked = scene.choices().filter(choice => picks.has(choice.id))
  asked
    .flat_map(it => model_locks(scene, picks, it))
    .first_where(it => picks.values().has(it.option))
}

// A player with all that they can have of each supply, for each way that the doors, flags and key
// items can be.
fn rich_arrivals(scene: Scene) -> List<Scene> {
  var things: List<List<Thing>> = [[]]
  for thing in scene.things {
    states: List<Bool> = if thing.kind.is_switch() { [false, true] } else { [false] }
    things = things.flat_map(so_far => {
      states.map(is_on => so_far + [Thing { ..stocked(thing, max_amount), is_on }])
    })
  }

  things.map(it => Scene { ..scene, things: it })
}

test "each branch, and each choice on it, is locked as in the model" (recipe: Recipe) {
  set_time_limit(120s)
  scene = scene_from(recipe)
  audit = audit_of(scene)
  arrivals = rich_arrivals(scene)
  for branch in audit.branches {
    picks = branch.picks
    is_possible = arrivals.any(it => first_failed(it, picks) is none)
    expected: Access = match first_failed(scene, picks) {
      none => :open
      some(lock) => if is_possible { :locked(lock) } else { :impossible }
    }

    expect access_to(audit.script, picks, audit.start) == expected
    for choice in scene.choices().filter(it => picks.has(it.id)) {
      locks = locks_at(audit.script, choice.id, audit.start, picks)
      expect locks == model_locks(scene, picks, choice) and locks.size < choice.options().size
    }
  }
}
