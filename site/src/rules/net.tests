const coins = 0
const gate = 1

fn purse(count: Count) -> World {
  World {
    counts: Map.of([coins], id => (id, count)),
    settings: Map.of([gate], id => (id, Setting.off)),
  }
}

test "gifts and payments of one item become one trade" {
  net = Net.of([:give(coins, 5), :spend(coins, 2), :give(coins, 1)])
  expect net.trades.get(coins) == Trade { spend: 0, gain: 4 }
}

test "a refund doesn't cancel a payment that the player may not afford" {
  net = Net.of([:spend(coins, 5), :give(coins, 5)])
  expect net.applied_to(purse(0)) == purse(5)
  expect net.applied_to(purse(9)) == purse(9)
}

test "only the last setting counts" {
  net = Net.of([:set(gate, :on), :set(gate, :off), :set(gate, :on)])
  expect net.applied_to(purse(0)).settings.get(gate) == Setting.on
}

test "all at once is the same as one at a time" (start: u8, steps: List<(Bool, u8)>) {
  changes = steps.map(((is_gift, count)) => {
    if is_gift { Change.give(coins, count) } else { Change.spend(coins, count) }
  })

  expect Net.of(changes).applied_to(purse(start)) == purse(start).after(changes)
}
