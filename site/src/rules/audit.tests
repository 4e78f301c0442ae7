import ./branches { with_pick }
import ./building {
  at_least, audit_of, having, limited, needing, question, transfer, turn, with_clip,
}
import ./scene { Clip, Scene }
import ./toll_scenes { coins, key, pay, refuse, scene_of, tip, toll, toll_scene, two_choice_scene }
import ./vault_scenes { candle_vault, cursed, cursed_vault, stairs, trade }
import ./wording
import ./world { Setting }

fn picking(option: Id) -> Picks { with_pick(Picks(), toll, option) }

fn verdicts(scene: Scene, option: Id, method: Method) -> Text {
  checks = audit_of(scene).check_branch(picking(option), method)
  checks.map(check => "{check.at.time}-{check.until} {check.verdict.name}").join(", ")
}

test "with no default, a skip has to ask until the choice is answered" {
  expect verdicts(toll_scene(), refuse, :list)
    == "0-10 asks, 10-20 asks, 20-20 asks, 20-40 same, 40-50 same, 50-60 same"
}

test "with a default, every boundary matches" {
  expect verdicts(toll_scene(default: refuse), pay, :list)
    == "0-10 same, 10-20 same, 20-20 same, 20-30 same, 30-40 same, 40-50 same, 50-60 same"
}

test "a bare cut is wrong until the controls are back" {
  expect verdicts(toll_scene(default: pay), refuse, :cut)
    == "0-10 differs, 10-20 differs, 20-20 differs, 20-40 differs, 40-50 differs, 50-60 same"
  cut = audit_of(toll_scene(default: pay)).compare(0, picking(pay), :cut)
  expect cut.watched.world.settings.get(key) == Setting.on
  expect cut.skipped.world.settings.get(key) == Setting.off
}

test "replaying everything gives the coins twice" {
  expect verdicts(toll_scene(default: refuse), refuse, :replay)
    .starts_with("0-10 same, 10-20 differs")
  replayed = audit_of(toll_scene(default: refuse)).compare(3, picking(refuse), :replay)
  expect replayed.watched.world.counts.get(coins) == 7
  expect replayed.skipped.world.counts.get(coins) == 9
}

test "a branch ends after its own last cue, and not another's" {
  scene = scene_of(
    toll_scene().clips + [Clip { id: 16, start: 90, only_after: pay, event: transfer(coins, 1) }]
  )
  expect verdicts(scene, pay, :list).ends_with("50-90 same, 90-100 same")
  expect verdicts(scene, refuse, :list).ends_with("40-50 same, 50-60 same")
}

test "an empty scene has one boundary" { expect verdicts(scene_of([]), pay, :list) == "0-10 same" }

test "a skip stops at each choice that needs a default, one after the other" {
  audit = audit_of(two_choice_scene())
  expect audit.compare(0, Picks(), :list).stop == toll
  expect audit.with_answers(picking(refuse)).compare(0, Picks(), :list).stop == tip

  done = audit.with_answers(with_pick(picking(refuse), tip, tip + 2)).compare(0, Picks(), :list)
  expect done.stop is none and done.skipped.world.counts.get(coins) == 5 + 2 + 10
}

test "an answer can't replace a default, or be one that the choice doesn't have" {
  (settled, open) = (audit_of(toll_scene(default: pay)), audit_of(toll_scene()))
  expect settled.with_answers(picking(refuse)) == settled
  expect open.with_answers(picking(99)) == open
}

fn marked(scene: Scene) -> List<Text> {
  audit_of(scene).marks.keys().map(id => wording.label_of(scene, id))
}

test "a choice is marked if its branch changes a thing before a choice that needs it" {
  need = having(cursed, false)
  expect marked(cursed_vault(60)) == []
  expect marked(needing(cursed_vault(each(60, 105)), trade, need)) == ["How do you greet a ghost?"]
  expect marked(needing(cursed_vault(106), trade, need)) == []
  expect marked(needing(cursed_vault(60), trade, having(stairs, false))) == []
}

test "a change to a needed thing marks each choice that it's under, unless that has a default" {
  default = each(none, some(tip + 1))
  clips: List<Clip> = [
    Clip { id: toll, start: 10, event: question(toll) },
    Clip { id: tip, start: 20, only_after: pay, event: question(tip, default) },
    Clip { id: 10, start: 30, only_after: tip + 2, event: transfer(coins, 1) },
    Clip { id: 40, start: 40, event: question(40) },
    Clip { id: 11, start: 50, only_after: tip + 2, event: transfer(coins, -1) },
  ]
  expect audit_of(scene_of(clips)).marks.keys() == []
  expect audit_of(needing(scene_of(clips), 41, at_least(coins, 6))).marks.keys()
    == if default is none { [toll, tip] } else { [toll] }
}

test "a choice is marked even if the only answer that changes the ending is always locked" {
  scene = with_clip(toll_scene(), 0, turn(key, false))
  expect audit_of(needing(scene, pay, having(key, true))).marks.keys() == [toll]
}

test "a gift that's lost over the limit doesn't pay for a later need" {
  scene = limited(needing(toll_scene(default: pay), pay, at_least(coins, 7)), coins, 5, each(6, 7))
  comparison = audit_of(scene).compare(0, Picks(), :list)
  expect (comparison.list.picks[toll], comparison.skipped.world.count(coins))
    == if scene.thing(coins)?.limit == 6 { (refuse, 6) } else { (pay, 4) }
  expect comparison.verdict() == :same
}

test "even a careless skip stops at the limit" {
  audit = audit_of(limited(toll_scene(default: refuse), coins, 5, 8))
  expect audit.compare(3, picking(refuse), :replay).skipped.world.count(coins) == 8
}

test "two gifts that both fill a supply don't mark their choice" {
  expect marked(candle_vault(each(none, some(4)))) == ["How do you greet a ghost?"]
  expect marked(candle_vault(3)) == []
}

test "two payments that both empty a supply don't mark their choice" {
  scene = scene_of([
    Clip { id: toll, start: 10, event: question(toll) },
    Clip { id: 10, start: 20, only_after: pay, event: transfer(coins, -5) },
    Clip { id: 11, start: 20, only_after: refuse, event: transfer(coins, -8) },
  ])
  expect marked(limited(scene, coins, 0, 5)) == []
  expect marked(limited(scene, coins, 0, 6)) == ["Pay?"]
}

test "a gift that's taken back marks its choice, since it costs a player who's near the limit" {
  scene = scene_of([
    Clip { id: toll, start: 10, event: question(toll) },
    Clip { id: 10, start: 20, only_after: pay, event: transfer(coins, 5) },
    Clip { id: 11, start: 30, only_after: pay, event: transfer(coins, -5) },
  ])
  expect marked(scene) == [] and marked(limited(scene, coins, 0, 9999)) == ["Pay?"]
}
