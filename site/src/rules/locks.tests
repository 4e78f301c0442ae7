import ./branches { settle_picks, with_pick }
import ./building { at_least, audit_of, having, needing, transfer, with_clip, with_default }
import ./compile { compile }
import ./editing
import ./examples
import ./gate_scenes {
  bluff, eight_coins, favor, gate_coins, pay_the_toll, toll_gate, two_toll_gate,
}
import ./scene { Scene }
import ./toll_scenes { coins, fallback_scene, pay, refuse, toll }
import ./vault_scenes { stairs, trade }
import ./wording

fn choice_of(scene: Scene, option: Id) -> Id { scene.choice_with(option)?.id else 0 }

// The answers that a skip at the start takes, and all that the player has after it.
fn skipping(scene: Scene, given: Picks = Picks()) -> (Text, Text) {
  audit = audit_of(scene).with_answers(given)
  comparison = audit.compare(0, Picks(), :list)
  expect comparison.verdict() == :same
  world = comparison.skipped.world
  carried = scene.things.filter(it => not it.kind.is_on_stage()).filter_map(thing => {
    if world.count(thing.id) > 0 { return "{world.count(thing.id)} {thing.name}" }
    if world.setting(thing.id) == :on { thing.name } else { none }
  })

  answers = settle_picks(audit.script, comparison.list.picks)
  (wording.branch_name(scene, answers), carried.join(", "))
}

test "a skip pays the toll with 5 coins, and falls back to bluffing with 4" {
  expect skipping(with_default(toll_gate(5), favor))
    == ("Pay the toll", "Brass key, 2 Tonics, Paid the toll")
  expect skipping(with_default(toll_gate(4), favor))
    == ("Bluff › A favor", "Brass key, Sewer map, 4 Coins, Owes Moth")
}

test "a gift counts if it comes before the choice, and not if it's on the same tick" {
  scene = with_default(toll_gate(4), favor)
  expect skipping(with_clip(scene, 49, transfer(gate_coins, 1)))
    == ("Pay the toll", "Brass key, 2 Tonics, Paid the toll")
  expect skipping(with_clip(scene, 50, transfer(gate_coins, 1)))
    == ("Bluff › A favor", "Brass key, Sewer map, 5 Coins, Owes Moth")
}

test "a need is judged after a payment that the player was short for" {
  scene = with_clip(with_default(toll_gate(2), favor), 10, transfer(gate_coins, -9))
  expect skipping(with_clip(scene, 20, transfer(gate_coins, 5))).0 == "Pay the toll"
  expect skipping(with_clip(scene, 20, transfer(gate_coins, 4))).0 == "Bluff › A favor"
}

test "a skip goes on asking until it's given an answer that wouldn't be locked by then" {
  scene = with_clip(two_toll_gate(9), 30, transfer(gate_coins, -5))
  offer = choice_of(scene, favor)
  for given in [Picks(), with_pick(Picks(), offer, eight_coins)] {
    comparison = audit_of(scene).with_answers(given).compare(0, Picks(), :list)
    expect comparison.stop == offer and comparison.list.picks.values() == [bluff, favor]
  }

  expect skipping(scene, given: with_pick(Picks(), offer, favor))
    == ("Bluff › A favor", "Brass key, Sewer map, 4 Coins, Owes Moth")
}

test "a skip doesn't take a default that the scene itself would have locked" {
  expect skipping(needing(examples.vault(), trade, having(stairs, true)))
    == ("Joke › Grab the opal", "Moon opal, Old sword, Cursed")
  expect skipping(needing(examples.vault(), trade, having(stairs, false)))
    == ("Joke › Trade", "Moon opal")
}

test "an answer that the player gave stands, even on a branch that's locked for them" {
  scene = toll_gate(0)
  (script, picks) =
    (compile(scene), with_pick(Picks(), choice_of(scene, pay_the_toll), pay_the_toll))
  taken = skip_picks(script, script.cues.size - 1, scene.starting_world(), picks, Picks())
  expect taken == picks
}

test "a locked default gives way to the designer's pick, or else the first that needs nothing" {
  var scene = needing(fallback_scene(), pay, at_least(coins, 8))
  expect skipping(scene).0 == "Run"
  editing.change_choice(edit scene, toll, choice => choice.fallback = none)
  expect skipping(scene).0 == "Refuse"
  expect skipping(needing(scene, refuse, at_least(coins, 1))).0 == "Run"
}

test "with no default, a skip takes the first answer that needs nothing, and not the pick" {
  var scene = fallback_scene()
  scene.clips.retain(clip => clip.only_after is none)
  editing.change_choice(edit scene, toll, choice => choice.default = none)
  expect skipping(scene).0 == "Refuse"
}
