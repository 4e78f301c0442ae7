import ./building { at_least, having, needing, question, turn }
import ./compile { flaw_in }
import ./random_scenes { Recipe, scene_from }
import ./toll_scenes { coins, door, fallback_scene, key, pay, refuse, run, toll, toll_scene }

fn starts(scene: Scene) -> List<(Id, Int)> { scene.clips.map(clip => (clip.id, Int(clip.start))) }

fn clip_ids(scene: Scene) -> List<Id> { scene.clips.map(clip => clip.id) }

test "a choice takes its branches along when it moves" {
  var scene = toll_scene()
  move_clip(edit scene, toll, 25)
  expect starts(scene) == [(10, 0), (11, 0), (12, 10), (toll, 25), (13, 25), (14, 35), (15, 40)]
}

test "a choice takes its branches along, however deep" {
  var scene = toll_scene()
  scene.clips.push(Clip { id: 30, start: 30, only_after: refuse, event: question(30) })
  scene.clips.push(Clip { id: 40, start: 90, only_after: 31, event: turn(door, true) })
  move_clip(edit scene, toll, 15)
  expect starts(scene)[7..] == [(30, 25), (40, 85)]
}

test "a clip stops at its choice, and at either end of the timeline" {
  var scene = toll_scene()
  move_clip(edit scene, 14, 0)
  move_clip(edit scene, 12, -50)
  move_clip(edit scene, 15, 99_999)
  expect [14, 12, 15].map(id => Int(scene.clip(id)?.start else -1)) == [20, 0, latest_start]
}

test "moving the rest opens a gap" {
  var scene = toll_scene()
  move_with_the_rest(edit scene, 14, 37)
  expect starts(scene) == [(10, 0), (11, 0), (12, 10), (toll, 20), (13, 20), (14, 37), (15, 47)]
}

test "a step with the rest takes every later clip along, unless one of them has no room" (
  recipe: Recipe,
  n: u8,
  is_later: Bool,
) {
  before = scene_from(recipe)
  leader = before.clips.get(n % max(before.clips.size, 1)) else return
  distance = if is_later { 1 } else { -1 }
  var scene = copy before, wanted = copy before
  drag_clip(edit scene, leader.id, :with_the_rest, distance)
  for edit clip in wanted.clips {
    if clip.start >= leader.start and leader.start + distance >= 0 { clip.start += distance }
  }

  expect scene == if flaw_in(wanted) is none { wanted } else { before }
}

test "the rest stop together when the last of them reaches the end of the timeline" {
  var scene = toll_scene()
  move_clip(edit scene, 15, latest_start - 1)
  for _ in 0..2 { drag_clip(edit scene, 14, :with_the_rest, 1) }
  expect starts(scene)[5..] == [(14, 31), (15, latest_start)]
}

test "a clip that's put on a branch moves up to its choice" {
  var scene = toll_scene()
  set_branch(edit scene, 12, refuse)
  expect scene.clip(12)?.start == 20
}

test "removing a choice removes its branches, however deep" {
  var scene = toll_scene()
  scene.clips.push(Clip { id: 30, start: 30, only_after: refuse, event: question(30) })
  scene.clips.push(Clip { id: 40, start: 30, only_after: 31, event: turn(door, true) })
  remove_clip(edit scene, toll)
  expect clip_ids(scene) == [10, 11, 12, 15]
}

test "removing an option removes its clips and its being the default, but two options stay" {
  var scene = toll_scene(default: pay)
  remove_option(edit scene, pay)
  expect scene == toll_scene(default: pay)

  _ = add_option(edit scene, toll, "Run")
  remove_option(edit scene, pay)
  expect clip_ids(scene) == [10, 11, 12, toll, 15] and flaw_in(scene) is none
}

test "removing an option leaves the other branches and their default" {
  var scene = toll_scene(default: pay)
  _ = add_option(edit scene, toll, "Run")
  remove_option(edit scene, refuse)
  expect clip_ids(scene) == clip_ids(toll_scene())
  expect scene.clip(toll)?.event is some(:choice(choice)) and choice.default == pay
}

test "removing a thing removes its clips" {
  var scene = toll_scene()
  remove_thing(edit scene, coins)
  expect clip_ids(scene) == [10, 11, toll, 14, 15]
}

test "a copy of a choice has its own options, and the same default" {
  var scene = toll_scene(default: refuse)
  original = copy (scene.clip(toll) else panic("it's in the fixture"))
  id = add_clip(edit scene, original)
  expect scene.clip(id)?.event is some(:choice(choice)) and choice.default == choice.options[1].id
  expect flaw_in(scene) is none
}

fn choice_in(scene: Scene, id: Id = toll) -> Choice {
  some(:choice(choice)) = scene.clip(id)?.event else panic("that clip is a choice")
  choice
}

fn needs_in(choice: Choice) -> List<Need?> { choice.options.map(option => option.need) }

test "a copy of a choice has the same needs, and falls back to its own option" {
  var scene = fallback_scene()
  original = copy (scene.clip(toll) else panic("it's in the fixture"))
  id = add_clip(edit scene, original)
  copied = choice_in(scene, id: id)
  expect needs_in(copied) == [at_least(coins, 3), none, none]
  expect copied.default == copied.options[0].id and copied.fallback == copied.options[2].id
  expect flaw_in(scene) is none and choice_in(scene) == choice_in(fallback_scene())
}

test "removing a thing removes the needs on it, and no others" {
  var scene = needing(fallback_scene(), refuse, having(key, false))
  remove_thing(edit scene, coins)
  expect needs_in(choice_in(scene)) == [none, having(key, false), none]
  remove_thing(edit scene, key)
  expect needs_in(choice_in(scene)) == [none, none, none] and flaw_in(scene) is none
}

test "the pick of a fallback is forgotten if that option is removed or gets a need" {
  expect choice_in(needing(fallback_scene(), refuse, at_least(coins, 1))).fallback == run
  expect choice_in(needing(fallback_scene(), run, none)).fallback == run
  expect choice_in(needing(fallback_scene(), run, at_least(coins, 1))).fallback is none

  var scene = fallback_scene()
  removed = each(refuse, run)
  remove_option(edit scene, removed)
  expect (choice_in(scene).fallback == run) == (removed == refuse) and flaw_in(scene) is none
}
