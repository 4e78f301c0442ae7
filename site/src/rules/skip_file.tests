import ./building {
  at_least, audit_of, having, limited, needing, question, transfer, with_clip, with_default,
}
import ./examples
import ./flag_scenes { six_flag_scene }
import ./gate_scenes {
  bluff, eight_coins, favor, gate_coins, small_purse_gate, tonics, two_toll_gate,
}
import ./scene { Clip, Hold, Line }
import ./toll_scenes { coins, fallback_scene, pay, refuse, scene_of, toll, toll_scene }
import ./vault_scenes { stairs, trade }
import ./world { Spot }

fn skip_lists(scene: Scene, most_lists: Int = max_lists) -> Text {
  write_skip_lists(scene, audit_of(scene), most_lists: most_lists)
}

test "there are no skip lists while a choice needs a default" {
  expect skip_lists(toll_scene()) fails Refusal.needs_default(_)
}

test "the skip lists follow the default until the choice, and the player after it" {
  plan = json.decode<Plan>(skip_lists(toll_scene(default: pay)))
  points = plan.branches[1].skip_points
  expect plan.branches[1].answers == [Named { id: refuse, name: "Refuse" }]
  expect points.map(point => point.from_ms) == [0, 1000, 2000, 2000, 4000, 5000]
  expect points.map(point => (point.ends_as else [])[0].id)
    == [pay, pay, pay, refuse, refuse, refuse]
  expect points.map(point => point.undo.size) == [1, 1, 1, 1, 1, 0]
  expect points[2].waiting_at == Named { id: toll, name: "Pay?" }
  expect (points[0].apply else []) == [
    Step { id: 1, name: "Hero", place: Spot { column: 4, row: 0 } },
    Step { id: 2, name: "Door", set: true },
    Step { id: 3, name: "Key", set: true },
    Step { id: 4, name: "Coins", take_up_to: 1, give: 0 },
  ]
  expect (points[3].apply else []) == [Step { id: 2, name: "Door", set: true }]
}

test "a door that closes and an item that's taken are written as off" {
  plan = json.decode<Plan>(skip_lists(examples.vault()))
  switches =
    (plan.branches[0].skip_points[0].apply else []).filter_map(step => (step.name, try step.set))
  expect switches
    == [("Vault door", true), ("Stairs", false), ("Moon opal", true), ("Old sword", false)]
}

fn endings(scene: Scene) -> List<(Int, List<Override>)> {
  plan = json.decode<Plan>(skip_lists(scene))
  plan.branches.map(branch => (branch.ends_at_ms, branch.undo_at_end))
}

fn until_the_end(override: Override) -> Hold { Hold { override, lasts_to_end: true } }

test "each branch of the vault ends at 17.6s, with the controls and the letterbox to undo" {
  ending: (Int, List<Override>) = (17600, [:controls, :bars])
  expect endings(examples.vault()) == List.filled(4, ending)
}

test "a scene with no clips ends after a second, with nothing to undo" {
  expect endings(examples.blank()) == [(1000, [])]
}

test "each branch has its own end, and its own temporary changes to undo" {
  (stay, go) = (toll + 1, toll + 2)
  scene = scene_of([
    Clip { id: 10, start: 0, event: :hold(until_the_end(:controls)) },
    Clip { id: toll, start: 10, event: question(toll) },
    Clip { id: 11, start: 10, only_after: stay, event: :line(Line { speaker: none, text: "Hm" }) },
    Clip { id: 12, start: 20, only_after: go, event: :hold(until_the_end(:bars)) },
    Clip {
      id: 13,
      start: 20,
      length: 40,
      only_after: go,
      event: :hold(Hold { override: :camera }),
    },
  ])

  expect endings(scene) == [(4000, [:controls]), (7000, [:controls, :bars])]
}

test "the kinds to undo at the end come once each, in the same order as a skip's" {
  kinds: List<Override> = [:lights, :bars, :lights, :camera, :controls]
  clips =
    List.filled_by(5, n => Clip { id: 10 + n, start: n, event: :hold(until_the_end(kinds[n])) })
  expect endings(scene_of(clips)) == [(1400, [:controls, :camera, :bars, :lights])]
}

fn point_at(scene: Scene, branch: Size, ms: Int) -> SkipPoint {
  points = json.decode<Plan>(skip_lists(scene)).branches[branch].skip_points
  points.first_where(it => it.from_ms == ms and it.waiting_at is none) else panic("it's a boundary")
}

fn names(answers: [Named]) -> Text { answers.map(it => it.name).join(", ") }

// Each outcome's answers, and its tests as they're written.
fn ways(point: SkipPoint) -> List<(Text, Text)> {
  expect point.ends_as is none and point.apply is none
  (point.outcomes else []).map(it => (names(it.ends_as), json.encode(it.when)))
}

fn on_coins(bounds: Str) -> Text { `[{"id":7,"name":"Coins",` + bounds + "}]" }

test "a skip point has an outcome for each way that some player's skip goes" {
  scene = with_default(two_toll_gate(each(0, 12)), eight_coins)
  expect ways(point_at(scene, each(0, 1, 2), 0))
    == [("Pay the toll", on_coins(`"at_least":5`)), ("Bluff, A favor", on_coins(`"less_than":5`))]
}

test "an outcome's tests are on what the player has as they skip, before any later gift" {
  gate = with_default(two_toll_gate(12), eight_coins)
  scene = with_clip(gate, 70, transfer(gate_coins, 6), only_after: bluff)
  first = point_at(scene, 0, 0)
  expect ways(first) == [
    ("Pay the toll", on_coins(`"at_least":5`)),
    ("Bluff, A favor", on_coins(`"less_than":2`)),
    ("Bluff, Eight coins", on_coins(`"at_least":2,"less_than":5`)),
  ]
  expect (first.outcomes else [])[2].apply.has(Step {
    id: 7,
    name: "Coins",
    take_up_to: 2,
    give: 0,
  })

  branch = each(1, 2)
  expect ways(point_at(scene, branch, 7000)) == [
    ("Bluff, A favor", on_coins(`"less_than":8`)),
    ("Bluff, Eight coins", on_coins(`"at_least":8`)),
  ]
  last = point_at(scene, branch, 10800)
  expect last.outcomes is none and last.apply is not none
  expect names(last.ends_as else []) == ["Bluff, A favor", "Bluff, Eight coins"][branch - 1]
}

test "a thing that the skip itself sets decides nothing, until that has played" {
  scene = needing(examples.vault(), trade, having(stairs, true))
  first = point_at(scene, 0, 0)
  expect first.outcomes is none and names(first.ends_as else []) == "Joke, Grab the opal"
  expect ways(point_at(scene, 0, 1200)) == [
    ("Joke, Trade", `[{"id":4,"name":"Stairs","is":true}]`),
    ("Joke, Grab the opal", `[{"id":4,"name":"Stairs","is":false}]`),
  ]
}

fn point_at_moth(scene: Scene) -> SkipPoint {
  points = json.decode<Plan>(skip_lists(scene)).branches[1].skip_points
  points.first_where(it => it.from_ms == 10800 and it.waiting_at is not none) else panic("it asks")
}

test "there's no outcome for players who are over a limit" {
  point = point_at_moth(small_purse_gate(each(6, 7)))
  expect point.outcomes is none and names(point.ends_as else []) == "Bluff, A favor"
  expect ways(point_at_moth(small_purse_gate(8))) == [
    ("Bluff, A favor", on_coins(`"less_than":8`)),
    ("Bluff, Eight coins", on_coins(`"at_least":8`)),
  ]
}

// The steps for supplies, as they're written.
fn trades(point: SkipPoint) -> List<Text> {
  (point.apply else []).filter(step => step.give is not none).map(step => json.encode(step))
}

test "a step has at_most just when its supply has a limit" {
  scene = limited(with_default(examples.north_gate(), favor), tonics, 2, 3)
  expect trades(point_at(scene, 0, 0)) == [
    `{"id":7,"name":"Coins","take_up_to":5,"give":0}`,
    `{"id":8,"name":"Tonics","take_up_to":0,"give":2,"at_most":3}`,
  ]
  expect trades(point_at(scene, 0, 11800)) == []
}

test "at_most is less than the limit if a payment follows a gift, and is there with no gift too" {
  gate = limited(with_default(examples.north_gate(), favor), gate_coins, 12, 15)
  scene = with_clip(gate, 10, transfer(gate_coins, 10))
  expect trades(point_at(scene, 0, 0))[0]
    == `{"id":7,"name":"Coins","take_up_to":0,"give":5,"at_most":10}`
  expect trades(point_at(scene, 0, 1000))[0]
    == `{"id":7,"name":"Coins","take_up_to":5,"give":0,"at_most":15}`
}

test "a need on an answer that isn't the default decides nothing" {
  expect skip_lists(needing(toll_scene(default: refuse), pay, at_least(coins, 3)))
    == skip_lists(toll_scene(default: refuse))
}

fn list_count(skip_lists: Str) -> Int { skip_lists.split_text(`"apply":`).list().size - 1 }

test "a file can have just as many lists as the limit, and not one more" {
  scene = with_default(two_toll_gate(12), eight_coins)
  count = list_count(skip_lists(scene))
  expect list_count(skip_lists(scene, most_lists: count)) == count
  expect skip_lists(scene, most_lists: count - 1) fails Refusal.too_many_lists
}

test "six defaults that each need a flag make 32,576 lists, and one more line makes too many" {
  set_time_limit(120s)
  expect list_count(skip_lists(six_flag_scene(2))) == 32_576

  scene = six_flag_scene(3)
  expect skip_lists(scene) fails Refusal.too_many_lists
  audit = audit_of(scene)
  expect has_more_lists_than(audit, 40_767) and not has_more_lists_than(audit, 40_768)
}

test "a large file isn't indented if it has outcomes, and is written as ever if it has none" {
  (plain, forked) = (skip_lists(toll_scene(default: pay)), skip_lists(fallback_scene()))
  expect written(json.decode<Plan>(plain), most_to_indent: 100) == plain
  plan = json.decode<Plan>(forked)
  expect written(plan) == json.pretty(json.encode(plan))
  expect written(plan, most_to_indent: 100) == json.encode(plan)
}
