import ./branches { with_pick }
import ./building { audit_of, limited, question, transfer, with_clip }
import ./examples
import ./gate_scenes { favor, gate_coins }
import ./scene { Clip }
import ./toll_scenes { coins, door, key, pay, refuse, scene_of, toll, toll_scene }
import ./world { Change, Count }

fn listed(changes: [Change]) -> List<(Text, Bool)> {
  scene = toll_scene()
  entries(scene, Net.of(changes), scene.starting_world()).map(it => (it.text, it.is_already_so))
}

test "the list takes before it gives, since the order matters to a player who's short" {
  expect listed([:spend(coins, 9), :give(coins, 2, none)])
    == [("Take 9 Coins", false), ("Give 2 Coins", false)]
}

test "the list says what's dropped, which is nothing for a player who only just fills up" {
  expect listed([:give(coins, 3, 8)]) == [("Give 3 Coins", false)]
  expect listed([:give(coins, 7, 8), :spend(coins, 2)])
    == [("Give 5 Coins", false), ("Drop 4 Coins, to leave 6", false)]
  expect listed([:give(coins, 2, 6), :spend(coins, 2)]) == [("Drop 1 Coins, to leave 4", false)]
}

test "the list marks a change that's already so, and words one that turns something off" {
  expect listed([:set(door, :on), :set(key, :off)]) == [("Take Key", true), ("Open Door", false)]
}

test "each temporary change is undone in its own words" {
  expect Override.all.map(it => "{it.label}: {undo_text(it)}") == [
    "Hide controls: Show the controls", "Borrow camera: Give back the camera",
    "Letterbox: Remove the letterbox", "Dim lights: Bring up the lights",
  ]
}

test "a choice is listed only if the skip reaches it" {
  inner = Clip { id: 30, start: 30, only_after: refuse, event: question(30) }
  audit = audit_of(scene_of(toll_scene().clips + [inner]))
  second = with_pick(Picks(), 30, 31)
  (paying, refusing) = (with_pick(second, toll, pay), with_pick(second, toll, refuse))
  expect pending_choices(audit, 0, paying).map(it => (it.choice, it.ruling)) == [(toll, :must_ask)]
  expect pending_choices(audit, 0, refusing).map(it => (it.choice, it.ruling))
    == [(toll, :must_ask), (30, :any_will_do)]
}

fn state_with(count: Count, held: [Id]) -> State {
  State { world: World { counts: Map.of([coins], id => (id, count)) }, held }
}

test "each column of the endings comes from its own state" {
  found = rows(toll_scene(), state_with(1, []), state_with(2, [10]), state_with(3, [10, 11]))
  expect found
      .filter(row => row.watched != row.skipped)
      .map(row => "{row.name}: {row.watched}, {row.skipped}, {row.other}")
    == ["Coins: 1, 2, 3", "Temporary: undone, 1 left on, 2 left on"]
}

test "the stakes of a choice are just the things that end differently" {
  fork = audit_of(toll_scene()).marks[toll].fork else panic("the toll changes the ending")
  expect stakes(toll_scene(), fork) == ["Key: held or not held", "Coins: 4 or 7"]
}

test "the stakes include a thing that only the scene's own start hides" {
  var scene = toll_scene()
  scene.things = scene.things.map(thing => Thing { ..thing, is_on: true })
  fork = audit_of(scene).marks[toll].fork else panic("the toll changes the ending")
  expect stakes(scene, fork)
    == ["Key: held either way, but only because of how the scene starts", "Coins: 4 or 7"]
}

test "the stakes leave out a supply that only a player over its limit could end differently with" {
  (limit, about_coins) =
    each((5, ""), (6, "Coins: 0 either way, but only because of how the scene starts; "))
  gate = limited(examples.north_gate(), gate_coins, 5, limit)
  scene = with_clip(gate, 130, transfer(gate_coins, -5), only_after: favor)
  fork = audit_of(scene).marks.values()[0].fork else panic("Moth's offer changes the ending")
  expect stakes(scene, fork).join("; ")
    == "Sewer map: held or not held; {about_coins}Owes Moth: set or not set"
}

test "the stakes leave out a supply that a later toll empties on both branches" {
  toll_for_all = Clip { id: 16, start: 50, event: transfer(coins, -9) }
  scene = limited(scene_of(toll_scene().clips + [toll_for_all]), coins, 5, 9)
  fork = audit_of(scene).marks[toll].fork else panic("the toll changes the ending")
  expect stakes(scene, fork) == ["Key: held or not held"]
}
