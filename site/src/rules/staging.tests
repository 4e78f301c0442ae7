import ./branches { settle_picks, with_pick }
import ./compile { compile }
import ./game { watch }
import ./model { every_answer_sheet }
import ./random_scenes { Recipe, scene_from }
import ./toll_scenes { hero, pay, refuse, scene_of, toll, toll_scene, walk_to }

test "the playhead waits at a choice, however long a frame takes" {
  (script, picks) = (compile(toll_scene()), with_pick(Picks(), toll, pay))
  var playhead = Playhead {}
  playhead.advance(60_000, script, picks)
  expect playhead.ms == 2000 and playhead.waiting_at(script, picks) == toll
  expect playhead.cues_played(script, picks) == 4

  playhead.answered.push(toll)
  expect playhead.waiting_at(script, picks) is none and playhead.cues_played(script, picks) == 6
}

test "a branch has only its own clips" {
  scene = toll_scene()
  clips = clips_on(scene, compile(scene).cues, with_pick(Picks(), toll, refuse))
  expect clips.map(clip => clip.id) == [10, 11, 12, toll, 15]
}

fn columns_at(clips: [Clip], times: [Int]) -> List<F64> {
  scene = scene_of(clips)
  character = scene.thing(hero) else panic("it's in the fixture")
  times.map(ms => pose_of(scene, character, clips, ms).column)
}

test "a character walks at an even pace, and then stays" {
  walk = Clip { id: 10, start: 10, length: 20, event: walk_to(8) }
  expect columns_at([walk], [0, 1000, 1500, 3000, 9000]) == [0.0, 0.0, 2.0, 8.0, 8.0]
}

test "overlapping walks each reach their spot on time" {
  long = Clip { id: 10, start: 0, length: 40, event: walk_to(8) }
  short = Clip { id: 11, start: 10, length: 10, event: walk_to(2) }
  twin = Clip { id: 12, start: 30, length: 10, event: walk_to(5) }
  expect columns_at([long, short, twin], [500, 1500, 2000, 3000, 3500, 4000])
    == [1.0, 2.0, 2.0, 5.0, 5.0, 5.0]
}

test "a choice that was answered is asked again if an edit puts it ahead of the playhead" {
  (script, picks) = (compile(toll_scene()), with_pick(Picks(), toll, pay))
  var playhead = Playhead { ms: 500, answered: [toll] }
  playhead.advance(60_000, script, picks)
  expect playhead.waiting_at(script, picks) == toll
}

type FrameMs = Int where 16 <= it <= 250

test "at each frame, the preview has what a game that plays the clips has" (
  recipe: Recipe,
  frame: FrameMs,
  n: u8,
) {
  set_time_limit(120s)
  scene = scene_from(recipe)
  (script, start, sheets) = (compile(scene), scene.starting_world(), every_answer_sheet(scene))
  picks = settle_picks(script, sheets[n % sheets.size])
  moments = watch(scene, start, picks.values())

  var playhead = Playhead {}, asked = List<Id>()
  while playhead.tick() <= (moments.last()?.tick else 0) {
    (tick, waiting_at) = (playhead.tick(), playhead.waiting_at(script, picks))
    game = moments.first_where(it => it.tick == tick and it.waiting_at == waiting_at)
      else panic("the game has no such moment")
    state = script.watch_until(playhead.cues_played(script, picks), start, picks)
    expect state.world == game.world and state.held == game.holds.map(clip => clip.id)

    if waiting_at is some(choice) {
      asked.push(choice)
      playhead.answered.push(choice)
    } else {
      playhead.advance(frame, script, picks)
    }
  }

  expect asked == moments.filter_map(it => it.waiting_at)
}

test "a character is drawn where the game has them, and gets there without a jump" (
  recipe: Recipe,
  n: u8,
) {
  set_time_limit(120s)
  scene = scene_from(recipe)
  (script, sheets) = (compile(scene), every_answer_sheet(scene))
  picks = settle_picks(script, sheets[n % sheets.size])
  for character in scene.things_of(:character) {
    for game in watch(scene, scene.starting_world(), picks.values()) {
      if game.waiting_at is not none { continue }
      ms = game.tick * ms_per_tick
      started = clips_on(scene, script.cues, picks).filter(clip => clip.start <= game.tick)
      earlier = started.filter(clip => clip.start < game.tick)
      (pose, before) =
        (pose_of(scene, character, started, ms), pose_of(scene, character, earlier, ms - 1))

      // Nobody can cross more than the whole stage in a tick.
      expect (pose.column - before.column).abs() <= F64(world.columns) / F64(ms_per_tick)
      expect (pose.row - before.row).abs() <= F64(world.rows) / F64(ms_per_tick)

      // With overlapping moves, a character who has reached one spot may be off to the next.
      walks = earlier.filter(clip => clip.event is :walk(walk) and walk.character == character.id)
      is_due =
        walks.any(clip => clip.end() == game.tick) or walks.all(clip => clip.end() < game.tick)
      if is_due and game.world.settings[character.id] is :at(spot) {
        expect (pose.column, pose.row) == (F64(spot.column), F64(spot.row))
      }
    }
  }
}
