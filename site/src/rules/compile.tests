import ./building { at_least, having, limited, needing, question, transfer, turn }
import ./editing
import ./scene { Choice, Event, Hold, Line, Need, Option, Thing, Transfer, Walk }
import ./toll_scenes { coins, door, fallback_scene, key, pay, refuse, scene_of, toll, toll_scene }
import ./world { Id, Spot }

test "on one tick, endings come first, then a choice, and then what it starts" {
  cues = compile(toll_scene()).cues
  expect cues.map(cue => (cue.time, cue.clip))
    == [(0, 10), (0, 11), (10, 12), (20, 11), (20, toll), (20, 13), (30, 14), (40, 15), (50, 10)]
}

test "a clip inside two choices needs both answers" {
  scene = scene_of([
    Clip { id: 10, start: 9, only_after: 32, event: turn(door, true) },
    Clip { id: 30, start: 5, only_after: refuse, event: question(30) },
    Clip { id: toll, start: 0, event: question(toll) },
  ])
  expect compile(scene).cues.last()?.path
    == [Answer { choice: 30, option: 32 }, Answer { choice: toll, option: refuse }]
}

test "a scene that makes no sense is refused" {
  expect flaw_in(scene_of([Clip { id: door, start: 0, event: transfer(coins, 1) }])) == :repeated_id
  expect flaw_in(scene_of([Clip { id: 10, start: 0, event: turn(coins, true) }])) == :wrong_subject
  expect flaw_in(scene_of([Clip { id: 10, start: 0, event: turn(99, true) }])) == :wrong_subject
  expect flaw_in(toll_scene(default: 99)) == :wrong_options
  expect flaw_in(scene_of([Clip { id: 10, start: 0, only_after: pay, event: transfer(coins, 1) }]))
    == :before_its_choice
}

fn kinds_allowed(event: Event) -> List<Kind> {
  Kind.all.filter(kind => {
    things = [Thing { id: 1, kind, name: "" }]
    flaw_in(Scene { title: "", things, clips: [Clip { id: 2, start: 0, event }] }) is none
  })
}

test "each sort of clip can only be about the kinds of thing that suit it" {
  spot = Spot { column: 0, row: 0 }
  expect kinds_allowed(:walk(Walk { character: 1, to: spot })) == [:character]
  expect kinds_allowed(:line(Line { speaker: 1, text: "" })) == [:character]
  expect kinds_allowed(turn(1, true)) == [:door, :key_item, :flag]
  expect kinds_allowed(:transfer(Transfer { supply: 1, amount: 1, is_gift: true })) == [:supply]
  expect kinds_allowed(:hold(Hold { override: :camera, focus: 1 })) == [:character, :door]
}

fn flaw_with_options(ids: [Id]) -> Flaw? {
  choice = Choice { prompt: "", options: ids.map(id => Option { id, label: "" }) }
  flaw_in(scene_of([Clip { id: 10, start: 0, event: :choice(choice) }]))
}

test flaw_with_options {
  []                   => :wrong_options
  [11]                 => :wrong_options
  [11, 12]             => none
  [11, 12, 13, 14]     => none
  [11, 12, 13, 14, 15] => :wrong_options
  [11, 11]             => :repeated_id
}

fn kinds_needed(need: Need) -> List<Kind> {
  Kind.all.filter(kind => {
    things = [Thing { id: 1, kind, name: "" }]
    scene = Scene { title: "", things, clips: [Clip { id: toll, start: 0, event: question(toll) }] }
    flaw_in(needing(scene, pay, need)) is none
  })
}

test "a need can only be on a thing that's in the cast, and of a kind that suits it" {
  expect kinds_needed(having(1, each(true, false))) == [:door, :key_item, :flag]
  expect kinds_needed(at_least(1, 1)) == [:supply]
  missing = each(having(99, true), at_least(99, 1))
  expect flaw_in(needing(toll_scene(), pay, missing)) == :wrong_need
}

test "a choice keeps an answer that needs nothing, even if its needs can't all fail" {
  scene = needing(toll_scene(), pay, having(key, true))
  expect flaw_in(scene) is none
  expect flaw_in(needing(scene, refuse, having(key, false))) == :no_free_answer
}

test "a fallback has to be one of the choice's answers that need nothing" {
  var scene = fallback_scene()
  expect flaw_in(scene) is none
  wrong = each(pay, 99)
  editing.change_choice(edit scene, toll, choice => choice.fallback = wrong)
  expect flaw_in(scene) == :wrong_fallback
}

test "only a supply can have a limit, and it can start at that but not over it" {
  kinds = Kind.all.filter(kind => {
    things = [Thing { id: 1, kind, name: "", limit: 1 }]
    flaw_in(Scene { title: "", things, clips: [] }) != :wrong_limit
  })

  expect kinds == [:supply]
  expect flaw_in(limited(toll_scene(), coins, 5, 5)) is none
  expect flaw_in(limited(toll_scene(), coins, 6, 5)) == :over_its_limit
}

test "a scene can have 300 clips and 60 things, and no more" {
  clips = List.filled_by(301, n => Clip { id: 10 + n, start: 6000, event: transfer(coins, 1) })
  expect flaw_in(scene_of(clips[..300])) is none
  expect flaw_in(scene_of(clips)) == :too_many_clips

  things = List.filled_by(61, id => Thing { id, kind: :flag, name: "" })
  expect flaw_in(Scene { title: "", things: things[..60], clips: [] }) is none
  expect flaw_in(Scene { title: "", things, clips: [] }) == :too_many_things
}

test "two choices can't wait for each other" {
  scene = scene_of([
    Clip { id: 20, start: 5, only_after: 31, event: question(20) },
    Clip { id: 30, start: 5, only_after: 21, event: question(30) },
  ])
  expect flaw_in(scene) == :before_its_choice
}

test "a scene with too many branches to check is refused" {
  clips = List.filled_by(7, n => Clip { id: 10 * n + 10, start: n, event: question(10 * n + 10) })
  expect flaw_in(scene_of(clips[..6])) is none
  expect flaw_in(scene_of(clips)) == :too_many_branches
}

test "any scene is compiled or refused, with no panic" (scene: Scene) { _ = flaw_in(scene) }
