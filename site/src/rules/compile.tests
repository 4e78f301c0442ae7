import ./fixtures {
  coins, door, pay, question, refuse, scene_of, toll, toll_scene, transfer, turn_on,
}

test "on one tick, endings come first, then a choice, and then what it starts" {
  cues = compile(toll_scene()).cues
  expect cues.map(cue => (cue.time, cue.clip))
    == [(0, 10), (0, 11), (10, 12), (20, 11), (20, toll), (20, 13), (30, 14), (40, 15), (50, 10)]
}

test "a clip inside two choices needs both answers" {
  scene = scene_of([
    Clip { id: 10, start: 9, only_after: 32, event: turn_on(door) },
    Clip { id: 30, start: 5, only_after: refuse, event: question(30) },
    Clip { id: toll, start: 0, event: question(toll) },
  ])
  expect compile(scene).cues.last()?.needs
    == [Answer { choice: 30, option: 32 }, Answer { choice: toll, option: refuse }]
}

test "a scene that makes no sense is refused" {
  expect flaw_in(scene_of([Clip { id: door, start: 0, event: transfer(1) }])) == :repeated_id
  expect flaw_in(scene_of([Clip { id: 10, start: 0, event: turn_on(coins) }])) == :wrong_subject
  expect flaw_in(scene_of([Clip { id: 10, start: 0, event: turn_on(99) }])) == :wrong_subject
  expect flaw_in(toll_scene(default: 99)) == :wrong_options
  expect flaw_in(scene_of([Clip { id: 10, start: 0, only_after: pay, event: transfer(1) }]))
    == :before_its_choice
}

test "two choices can't wait for each other" {
  scene = scene_of([
    Clip { id: 20, start: 5, only_after: 31, event: question(20) },
    Clip { id: 30, start: 5, only_after: 21, event: question(30) },
  ])
  expect flaw_in(scene) == :before_its_choice
}

test "a scene with too many branches to check is refused" {
  clips = List.filled_by(7, n => Clip { id: 10 * n + 10, start: n, event: question(10 * n + 10) })
  expect flaw_in(scene_of(clips[..6])) is none
  expect flaw_in(scene_of(clips)) == :too_many_branches
}

test "any scene is compiled or refused, with no panic" (scene: Scene) { _ = flaw_in(scene) }
