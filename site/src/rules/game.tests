// A small game, which plays a scene's clips and skips or ends it by the exported file, as README.md
// says to. It has its own types for that file, so it also notices a field that's renamed.
import json { Json }
import ./building { audit_of, limited, transfer, turn, with_clip, with_default }
import ./editing
import ./examples
import ./gate_scenes { bluff, eight_coins, gate_coins, two_toll_gate }
import ./model { every_answer_sheet, stocked }
import ./random_scenes { Few, Recipe, scene_from }
import ./scene { Choice, Clip, Scene, Thing }
import ./skip_file { write_skip_lists }
import ./world { Id, Spot, World }

data Named is Json { id: Id, name: Text }
data Place is Json { column: Int, row: Int }

data Step is Json {
  id: Id,
  name: Text,
  take_up_to: Int? = none,
  give: Int? = none,
  at_most: Int? = none,
  set: Bool? = none,
  place: Place? = none,
}

data Test { id: Id, name: Text, is_on: Bool? = none, at_least: Int? = none, less_than: Int? = none }
Test is Json { is_on as "is" }

data Outcome is Json { when: List<Test>, ends_as: List<Named>, apply: List<Step> }

data Point is Json {
  from_ms: Int,
  waiting_at: Named?,
  ends_as: List<Named>? = none,
  apply: List<Step>? = none,
  outcomes: List<Outcome>? = none,
  undo: List<Text>,
}

data Route is Json {
  answers: List<Named>,
  ends_at_ms: Int,
  undo_at_end: List<Text>,
  skip_points: List<Point>,
}

data SkipFile is Json { scene: Text, branches: List<Route> }

// `answers` has the options that the player has picked so far, and `holds` the clips in force.
pub data Game {
  world: World,
  tick: Int = 0,
  waiting_at: Id? = none,
  answers: List<Id> = [],
  holds: List<Clip> = [],
}

// Every moment of one showing. A choice takes its `wanted` option, or else what a skip should.
pub fn watch(scene: Scene, start: World, wanted: [Id]) -> List<Game> {
  var game = Game { world: start }, moments = List<Game>()
  last_tick = scene.clips.map(clip => clip.start + clip.length).max() else 0
  for tick in 0..=last_tick {
    game.tick = tick
    for clip in scene.clips {
      if clip.start + clip.length == tick and game.plays(clip) { game.finish(clip) }
    }

    for clip in scene.clips {
      :choice(choice) = clip.event else continue
      if clip.start != tick or not game.plays(clip) { continue }
      moments.push(Game { ..game, waiting_at: clip.id })
      picked = choice.options.first_where(option => wanted.has(option.id))?.id
      game.answers.push(picked else game.answer_to(choice))
    }

    for clip in scene.clips {
      if clip.start == tick and game.plays(clip) { game.begin(scene, clip) }
    }

    moments.push(game)
  }

  moments
}

fn Game.plays(self, clip: Clip) -> Bool { @answers.has(clip.only_after else return true) }

fn Game.answer_to(self, choice: Choice) -> Id {
  first_free = choice.options.filter(option => option.need is none)[0].id
  default = choice.options.first_where(option => choice.default == option.id) else return first_free
  is_met = match default.need {
    none => true
    some(:switch(it)) => (@world.settings[it.thing] == :on) == it.is_on
    some(:at_least(it)) => @world.counts[it.supply] >= it.amount
  }

  if is_met { default.id } else { choice.fallback else first_free }
}

fn Game.begin(edit self, scene: Scene, clip: Clip) {
  match clip.event {
    :walk(it) => @world.settings[it.character] = :walking
    :switch(it) => @world.settings[it.thing] = if it.is_on { :on } else { :off }
    :transfer(it) if it.is_gift => {
      room = scene.thing(it.supply)?.limit.map(limit => limit - @world.counts[it.supply])
      @world.counts[it.supply] += min(it.amount, room else it.amount)
    }
    :transfer(it) => @world.counts[it.supply] -= min(it.amount, @world.counts[it.supply])
    :hold(_) => @holds.push(clip)
    :line(_) | :choice(_) => {}
  }
}

fn Game.finish(edit self, clip: Clip) {
  match clip.event {
    :walk(it) => @world.settings[it.character] = :at(it.to)
    :hold(it) if not it.lasts_to_end => @holds.retain(held => held.id != clip.id)
    else => {}
  }
}

fn Game.overrides(self) -> Set<Text> {
  Set.of(@holds.filter_map(clip => if clip.event is :hold(it) {
    "{it.override.name}"
  } else {
    none
  }))
}

fn Game.passes(self, test: Test) -> Bool {
  if test.is_on is some(is_on) { return (@world.settings[test.id] == :on) == is_on }
  count = @world.counts[test.id]
  count >= (test.at_least else 0) and count < (test.less_than else Int.max_value())
}

fn Game.outcome_at(self, point: Point) -> Outcome {
  match (point.outcomes, point.ends_as, point.apply) {
    (none, some(ends_as), some(apply)) => Outcome { when: [], ends_as, apply }
    (some(outcomes), none, none) => {
      passed = outcomes.filter(it => it.when.all(test => @passes(test)))
      expect passed.size == 1
      passed[0]
    }
    else => panic("a point has outcomes, or else ends_as and apply")
  }
}

fn Game.skipped_by(self, outcome: Outcome) -> World {
  var world = @world
  for step in outcome.apply {
    if step.take_up_to is some(most) { world.counts[step.id] -= min(most, world.counts[step.id]) }
    if step.give is some(count) { world.counts[step.id] += count }
    if step.at_most is some(most) { world.counts[step.id] = min(world.counts[step.id], most) }
    if step.set is some(is_on) {
      world.settings[step.id] = if is_on { :on } else { :off }
    }

    if step.place is some(it) {
      world.settings[step.id] = :at(Spot { column: it.column, row: it.row })
    }
  }

  world
}

fn Step.keeps_to(self, limit: Int?) -> Bool {
  if limit is some(full) { @at_most is some(most) and most <= full } else { @at_most is none }
}

fn ids(list: [Named]) -> List<Id> { list.map(it => it.id) }

// A game doesn't know the answers to come, so it may look in any branch that has those so far.
fn points_for(game: Game, file: SkipFile) -> List<Point> {
  file.branches.filter(route => ids(route.answers).starts_with(game.answers)).map(route => {
    point = route.skip_points.last_where(point => {
      point.from_ms <= game.tick * 100 and point.waiting_at?.id == game.waiting_at
    })

    point else panic("the file has no skip point for this moment")
  })
}

// Gives each marked choice its last option as a default, since the first is what a guess takes.
fn exportable(take scene: Scene) -> Scene {
  for id in audit_of(scene).marks.keys() {
    editing.change_choice(edit scene, id, choice => choice.default = choice.options.last()?.id)
  }

  scene
}

fn exported(scene: Scene) -> Text { write_skip_lists(scene, audit_of(scene)) }

pub fn expect_every_skip_to_match(scene: Scene, skip_lists: Str, start: World) {
  file = json.decode_strict<SkipFile>(skip_lists)
  var endings = Map<List<Id>, Game>()
  for sheet in every_answer_sheet(scene) {
    for game in watch(scene, start, sheet.values()) {
      if not endings.has(game.answers) {
        endings[game.answers] = watch(scene, start, game.answers).last() else game
      }

      (points, watched) = (points_for(game, file), endings[game.answers])
      expect not points.is_empty() and points.all(point => point == points[0])
      outcome = game.outcome_at(points[0])
      expect ids(outcome.ends_as) == watched.answers
      expect game.skipped_by(outcome) == watched.world
      expect outcome.apply.all(step => step.keeps_to(scene.thing(step.id)?.limit))
      expect points[0].undo.sorted() == game.overrides().keys().sorted()
    }
  }
}

// A player who watches sees all of their branch, and is then left with no temporary change.
pub fn expect_every_showing_to_end_cleanly(scene: Scene, skip_lists: Str) {
  file = json.decode_strict<SkipFile>(skip_lists)
  for sheet in every_answer_sheet(scene) {
    game = watch(scene, scene.starting_world(), sheet.values()).last() else panic("tick 0 is one")
    routes = file.branches.filter(route => ids(route.answers) == game.answers)
    last_tick = scene.clips.filter(clip => game.plays(clip)).map(clip => clip.end()).max() else 0
    expect routes.size == 1 and routes[0].ends_at_ms == last_tick * 100 + 1000
    expect routes[0].undo_at_end.sorted() == game.overrides().keys().sorted()
    expect routes[0].undo_at_end == routes[0].skip_points.last()?.undo
  }
}

test "a game that ends an example by its exported lists leaves nothing temporary in force" {
  scene = exportable(each(examples.north_gate(), examples.vault(), examples.blank()))
  expect_every_showing_to_end_cleanly(scene, exported(scene))
}

test "exported lists end each branch of a random scene on time, with nothing left in force" (
  recipe: Recipe,
) {
  set_time_limit(120s)
  scene = exportable(scene_from(recipe))
  expect_every_showing_to_end_cleanly(scene, exported(scene))
}

test "a game that skips an example by its exported lists ends as watching does" {
  scene = exportable(each(examples.north_gate(), examples.vault(), examples.blank()))
  expect_every_skip_to_match(scene, exported(scene), scene.starting_world())
}

test "exported lists end a random scene as watching does, whatever the player brings" (
  recipe: Recipe,
  stock: Few,
  is_on: Bool,
) {
  set_time_limit(120s)
  scene = exportable(scene_from(recipe))
  things = scene.things.map(thing => Thing { ..stocked(thing, stock), is_on })
  arrival = Scene { ..scene, things }
  skip_lists = exported(scene)
  expect_every_skip_to_match(scene, skip_lists, scene.starting_world())
  expect_every_skip_to_match(scene, skip_lists, arrival.starting_world())
}

// Whether some players within the limit pass the test and others don't.
fn Test.decides(self, limit: Int?) -> Bool {
  if @is_on is not none { return @at_least is none and @less_than is none }
  if limit is some(full) and max(@at_least else 0, @less_than else 0) > full { return false }
  (@at_least else @less_than) is not none
    and @at_least != 0
    and (@at_least else 0) < (@less_than else Int.max_value())
}

test "outcomes come in the strips' order, and have one test for each thing that decides them" (
  recipe: Recipe,
) {
  set_time_limit(120s)
  scene = exportable(scene_from(recipe))
  file = json.decode_strict<SkipFile>(exported(scene))
  strips = file.branches.map(route => route.answers)
  for point in file.branches.flat_map(route => route.skip_points) {
    outcomes = point.outcomes else continue
    ways = outcomes.map(outcome => outcome.ends_as)
    expect ways.size > 1 and ways == strips.filter(strip => ways.has(strip))
    for outcome in outcomes {
      expect outcome.when.all(test => test.decides(scene.thing(test.id)?.limit))
      expect Set.of(outcome.when.map(test => test.id)).size == outcome.when.size
    }
  }
}

test "a game skips the gate by its exported lists as watching does, with any number of coins" {
  scene = with_clip(
    with_default(two_toll_gate(0), eight_coins),
    70,
    transfer(gate_coins, 6),
    only_after: bluff,
  )
  expect_every_skip_to_match(scene, exported(scene), two_toll_gate(each(0..10)).starting_world())
}

test "a game skips the gate as watching does, when a gift that overflows comes before the tolls" {
  gate = with_clip(with_default(two_toll_gate(0), eight_coins), 10, transfer(gate_coins, 4))
  limit = each(4, 5, 8, 10)
  skip_lists = exported(limited(gate, gate_coins, 0, limit))
  for stock in 0..=limit {
    scene = limited(gate, gate_coins, stock, limit)
    expect_every_skip_to_match(scene, skip_lists, scene.starting_world())
  }
}

test "a key given at 0.0s is the game's to play, since no skip list has it" {
  scene = exportable(with_clip(examples.blank(), 0, turn(3, true)))
  file = json.decode_strict<SkipFile>(exported(scene))
  expect file.branches[0].skip_points.map(point => point.apply) == [some([])]
  expect_every_skip_to_match(scene, exported(scene), scene.starting_world())
}

test "an open door is `set`, and the page's H1 is the `place` at column 7, row 0" {
  file = json.decode_strict<SkipFile>(exported(exportable(examples.north_gate())))
  steps = file.branches[0].skip_points[0].apply else []
  expect steps.has(Step { id: 1, name: "Wren", place: Place { column: 7, row: 0 } })
  expect steps.has(Step { id: 4, name: "North gate", set: true })
}
