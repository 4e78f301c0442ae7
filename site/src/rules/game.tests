// A small game, which plays a scene's clips and skips or ends it by the exported file, as README.md
// says to. It has its own types for that file, so it also notices a field that's renamed.
import json { Json }
import ./audit { Audit }
import ./compile { compile }
import ./editing
import ./examples
import ./files { write_skip_lists }
import ./model { every_answer_sheet }
import ./random_scenes { Few, Recipe, scene_from }
import ./scene { Clip, Scene, Thing }
import ./world { Id, Spot, World }

data Named is Json { id: Id, name: Text }
data Place is Json { column: Int, row: Int }

data Step is Json {
  id: Id,
  name: Text,
  take_up_to: Int? = none,
  give: Int? = none,
  set: Bool? = none,
  place: Place? = none,
}

data Point is Json {
  from_ms: Int,
  waiting_at: Named?,
  ends_as: List<Named>,
  apply: List<Step>,
  undo: List<Text>,
}

data Route is Json {
  answers: List<Named>,
  ends_at_ms: Int,
  undo_at_end: List<Text>,
  skip_points: List<Point>,
}

data SkipFile is Json { scene: Text, branches: List<Route> }

// `answers` has the options that the player has picked so far, and `holds` the clips in force.
pub data Game {
  world: World,
  tick: Int = 0,
  waiting_at: Id? = none,
  answers: List<Id> = [],
  holds: List<Clip> = [],
}

// Every moment of one showing. A choice takes its `wanted` option, or its default, or its first.
pub fn watch(scene: Scene, start: World, wanted: [Id]) -> List<Game> {
  var game = Game { world: start }, moments = List<Game>()
  last_tick = scene.clips.map(clip => clip.start + clip.length).max() else 0
  for tick in 0..=last_tick {
    game.tick = tick
    for clip in scene.clips {
      if clip.start + clip.length == tick and game.plays(clip) { game.finish(clip) }
    }

    for clip in scene.clips {
      :choice(choice) = clip.event else continue
      if clip.start != tick or not game.plays(clip) { continue }
      moments.push(Game { ..game, waiting_at: clip.id })
      picked = choice.options.first_where(option => wanted.has(option.id))?.id
      game.answers.push(picked else choice.default else choice.options[0].id)
    }

    for clip in scene.clips {
      if clip.start == tick and game.plays(clip) { game.begin(clip) }
    }

    moments.push(game)
  }

  moments
}

fn Game.plays(self, clip: Clip) -> Bool { @answers.has(clip.only_after else return true) }

fn Game.begin(edit self, clip: Clip) {
  match clip.event {
    :walk(it) => @world.settings[it.character] = :walking
    :switch(it) => @world.settings[it.thing] = if it.is_on { :on } else { :off }
    :transfer(it) if it.is_gift => @world.counts[it.supply] += it.amount
    :transfer(it) => @world.counts[it.supply] -= min(it.amount, @world.counts[it.supply])
    :hold(_) => @holds.push(clip)
    :line(_) | :choice(_) => {}
  }
}

fn Game.finish(edit self, clip: Clip) {
  match clip.event {
    :walk(it) => @world.settings[it.character] = :at(it.to)
    :hold(it) if not it.lasts_to_end => @holds.retain(held => held.id != clip.id)
    else => {}
  }
}

fn Game.overrides(self) -> Set<Text> {
  Set.of(@holds.filter_map(clip => if clip.event is :hold(it) {
    "{it.override.name}"
  } else {
    none
  }))
}

fn Game.skipped_by(self, point: Point) -> World {
  var world = @world
  for step in point.apply {
    if step.take_up_to is some(most) { world.counts[step.id] -= min(most, world.counts[step.id]) }
    if step.give is some(count) { world.counts[step.id] += count }
    if step.set is some(is_on) {
      world.settings[step.id] = if is_on { :on } else { :off }
    }

    if step.place is some(it) {
      world.settings[step.id] = :at(Spot { column: it.column, row: it.row })
    }
  }

  world
}

fn ids(list: [Named]) -> List<Id> { list.map(it => it.id) }

// A game doesn't know the answers to come, so it may look in any branch that has those so far.
fn points_for(game: Game, file: SkipFile) -> List<Point> {
  file.branches.filter(route => ids(route.answers).starts_with(game.answers)).map(route => {
    point = route.skip_points.last_where(point => {
      point.from_ms <= game.tick * 100 and point.waiting_at?.id == game.waiting_at
    })

    point else panic("the file has no skip point for this moment")
  })
}

// Gives each marked choice its last option as a default, since the first is what a guess takes.
fn exportable(take scene: Scene) -> Scene {
  for id in Audit(compile(scene), scene.starting_world()).missing.keys() {
    editing.change_choice(edit scene, id, choice => choice.default = choice.options.last()?.id)
  }

  scene
}

fn exported(scene: Scene) -> Text {
  write_skip_lists(scene, Audit(compile(scene), scene.starting_world()))
}

pub fn expect_every_skip_to_match(scene: Scene, skip_lists: Str, start: World) {
  file = json.decode_strict<SkipFile>(skip_lists)
  var endings = Map<List<Id>, Game>()
  for sheet in every_answer_sheet(scene) {
    for game in watch(scene, start, sheet.values()) {
      if not endings.has(game.answers) {
        endings[game.answers] = watch(scene, start, game.answers).last() else game
      }

      (points, watched) = (points_for(game, file), endings[game.answers])
      expect not points.is_empty() and points.all(point => point == points[0])
      expect ids(points[0].ends_as) == watched.answers
      expect game.skipped_by(points[0]) == watched.world
      expect points[0].undo.sorted() == game.overrides().keys().sorted()
    }
  }
}

// A player who watches sees all of their branch, and is then left with no temporary change.
pub fn expect_every_showing_to_end_cleanly(scene: Scene, skip_lists: Str) {
  file = json.decode_strict<SkipFile>(skip_lists)
  for sheet in every_answer_sheet(scene) {
    game = watch(scene, scene.starting_world(), sheet.values()).last() else panic("tick 0 is one")
    routes = file.branches.filter(route => ids(route.answers) == game.answers)
    last_tick = scene.clips.filter(clip => game.plays(clip)).map(clip => clip.end()).max() else 0
    expect routes.size == 1 and routes[0].ends_at_ms == last_tick * 100 + 1000
    expect routes[0].undo_at_end.sorted() == game.overrides().keys().sorted()
    expect routes[0].undo_at_end == routes[0].skip_points.last()?.undo
  }
}

test "a game that ends an example by its exported lists leaves nothing temporary in force" {
  scene = exportable(each(examples.north_gate(), examples.vault(), examples.blank()))
  expect_every_showing_to_end_cleanly(scene, exported(scene))
}

test "exported lists end each branch of a random scene on time, with nothing left in force" (
  recipe: Recipe,
) {
  set_time_limit(120s)
  scene = exportable(scene_from(recipe))
  expect_every_showing_to_end_cleanly(scene, exported(scene))
}

test "a game that skips an example by its exported lists ends as watching does" {
  scene = exportable(each(examples.north_gate(), examples.vault(), examples.blank()))
  expect_every_skip_to_match(scene, exported(scene), scene.starting_world())
}

test "exported lists end a random scene as watching does, whatever the player brings" (
  recipe: Recipe,
  stock: Few,
  is_on: Bool,
) {
  set_time_limit(120s)
  scene = exportable(scene_from(recipe))
  arrival = Scene { ..scene, things: scene.things.map(thing => Thing { ..thing, stock, is_on }) }
  skip_lists = exported(scene)
  expect_every_skip_to_match(scene, skip_lists, scene.starting_world())
  expect_every_skip_to_match(scene, skip_lists, arrival.starting_world())
}
