import ./branches { with_pick }
import ./compile { compile }
import ./fixtures { hero, pay, refuse, scene_of, toll, toll_scene, walk_to }

test "the playhead waits at a choice, however long a frame takes" {
  (script, picks) = (compile(toll_scene()), with_pick(Picks(), toll, pay))
  var playhead = Playhead {}
  playhead.advance(60_000, script, picks)
  expect playhead.ms == 2000 and playhead.waiting_at(script, picks) == toll
  expect playhead.cues_played(script, picks) == 4

  playhead.answered.push(toll)
  expect playhead.waiting_at(script, picks) is none and playhead.cues_played(script, picks) == 6
}

test "a branch has only its own clips" {
  scene = toll_scene()
  clips = clips_on(scene, compile(scene).cues, with_pick(Picks(), toll, refuse))
  expect clips.map(clip => clip.id) == [10, 11, 12, toll, 15]
}

fn columns_at(clips: [Clip], times: [Int]) -> List<F64> {
  scene = scene_of(clips)
  character = scene.thing(hero) else panic("it's in the fixture")
  times.map(ms => pose_of(character, clips, ms).column)
}

test "a character walks at an even pace, and then stays" {
  walk = Clip { id: 10, start: 10, length: 20, event: walk_to(8) }
  expect columns_at([walk], [0, 1000, 1500, 3000, 9000]) == [0.0, 0.0, 2.0, 8.0, 8.0]
}

test "overlapping walks each reach their spot on time" {
  long = Clip { id: 10, start: 0, length: 40, event: walk_to(8) }
  short = Clip { id: 11, start: 10, length: 10, event: walk_to(2) }
  twin = Clip { id: 12, start: 30, length: 10, event: walk_to(5) }
  expect columns_at([long, short, twin], [1500, 2000, 3000, 4000]) == [1.0, 2.0, 5.0, 5.0]
}

test "a choice that was answered is asked again if an edit puts it ahead of the playhead" {
  (script, picks) = (compile(toll_scene()), with_pick(Picks(), toll, pay))
  var playhead = Playhead { ms: 500, answered: [toll] }
  playhead.advance(60_000, script, picks)
  expect playhead.waiting_at(script, picks) == toll
}
