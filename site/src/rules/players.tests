import ./building { at_least, audit_of, having, needing, transfer, turn, with_clip }
import ./examples
import ./gate_scenes { bluff, gate_coins, pay_the_toll, small_purse_gate, toll_gate, two_toll_gate }
import ./scene { Scene }
import ./vault_scenes { cursed, joke, stairs, trade }
import ./wording

fn accesses(scene: Scene) -> List<Text> {
  audit = audit_of(scene)
  audit.branches.map(branch => match access_to(audit.script, branch.picks, audit.start) {
    :open => "open"
    :locked(lock) => wording.need_text(scene, lock.need)
    :impossible => "impossible"
  })
}

test "a branch is locked only for a player who fails one of its needs" {
  expect accesses(toll_gate(5)) == ["open", "open", "open"]
  expect accesses(toll_gate(4)) == ["5 Coins", "open", "open"]
  expect accesses(two_toll_gate(7)) == ["open", "open", "8 Coins"]
}

test "a need counts the changes on its own branch" {
  scene = with_clip(two_toll_gate(2), 70, transfer(gate_coins, 6), only_after: bluff)
  expect accesses(scene) == ["5 Coins", "open", "open"]
}

test "a lock names the first need that fails" {
  scene = needing(needing(examples.vault(), joke, having(5, true)), trade, having(cursed, true))
  expect accesses(scene) == ["Moon opal held", "Moon opal held", "Cursed set", "open"]
}

test "no player can take a branch that the scene itself locks, even after an earlier lock" {
  scene = needing(examples.vault(), trade, having(stairs, true))
  expect accesses(scene) == ["impossible", "open", "impossible", "open"]
  expect accesses(needing(scene, joke, having(cursed, true)))
    == ["impossible", "Cursed set", "impossible", "open"]
}

test "no player can meet two opposite needs, unless the thing changes in between" {
  scene =
    needing(needing(examples.vault(), joke, having(cursed, false)), trade, having(cursed, true))
  expect accesses(scene) == ["impossible", "open", "Cursed set", "open"]
  expect accesses(with_clip(scene, 50, turn(cursed, true))) == ["open", "open", "open", "open"]
}

test "some player has enough of a supply, however much the scene takes first" {
  scene = with_clip(
    needing(toll_gate(9999), pay_the_toll, at_least(gate_coins, 9999)),
    0,
    transfer(gate_coins, -9999),
  )
  expect accesses(scene) == ["9999 Coins", "open", "open"]
}

test "no player can take an answer that needs more than the limit, whatever they're given" {
  expect accesses(small_purse_gate(7)) == ["open", "open", "impossible"]
  expect accesses(small_purse_gate(8)) == ["open", "open", "8 Coins"]
  expect accesses(with_clip(small_purse_gate(7), 0, transfer(gate_coins, 20)))[2] == "impossible"
  expect accesses(with_clip(small_purse_gate(8), 0, transfer(gate_coins, 20)))[2] == "open"
}

test "nor one that needs more than a full supply has left after a payment" {
  expect accesses(with_clip(small_purse_gate(10), 0, transfer(gate_coins, -2)))[2] == "8 Coins"
  expect accesses(with_clip(small_purse_gate(10), 0, transfer(gate_coins, -3)))[2] == "impossible"
  filled = with_clip(small_purse_gate(10), 0, transfer(gate_coins, 20))
  expect accesses(with_clip(filled, 1, transfer(gate_coins, -3)))[2] == "impossible"
}
