import ./random_scenes { Few }

const coins = 0
const gate = 1

fn purse(count: Count) -> World {
  World {
    counts: Map.of([coins], id => (id, count)),
    settings: Map.of([gate], id => (id, Setting.off)),
  }
}

test "gifts and payments of one item become one trade" {
  net = Net.of([:give(coins, 5, none), :spend(coins, 2), :give(coins, 1, none)])
  expect net.trades.get(coins) == Trade { spend: 0, gain: 4 }
}

test "a refund doesn't cancel a payment that the player may not afford" {
  net = Net.of([:spend(coins, 5), :give(coins, 5, none)])
  expect net.applied_to(purse(0)) == purse(5)
  expect net.applied_to(purse(9)) == purse(9)
}

test "a gift stops at the limit, and a later payment comes out of what was kept" {
  net = Net.of([:give(coins, 10, 15), :spend(coins, 5)])
  expect net.trades.get(coins) == Trade { spend: 0, gain: 5, at_most: 10 }
  expect [0, 5, 12].map(held => net.applied_to(purse(held))) == [purse(5), purse(10), purse(10)]
}

test "only the last setting counts" {
  net = Net.of([:set(gate, :on), :set(gate, :off), :set(gate, :on)])
  expect net.applied_to(purse(0)).settings.get(gate) == Setting.on
}

test "all at once is the same as one at a time" (start: u8, steps: List<(Bool, u8)>) {
  changes = steps.map(((is_gift, count)) => {
    if is_gift { Change.give(coins, count, none) } else { Change.spend(coins, count) }
  })

  expect Net.of(changes).applied_to(purse(start)) == purse(start).after(changes)
}

test "with a limit too, and nobody goes over it" (start: u8, room: u8, steps: List<(Bool, u8)>) {
  limit = Int(start) + room
  var held = Int(start), changes = List<Change>()
  for (is_gift, count) in steps {
    changes.push(if is_gift { :give(coins, count, limit) } else { :spend(coins, count) })
    held = (if is_gift { held + count } else { held - count }).clamp(0, limit)
    expect purse(start).after(changes) == purse(held)
  }

  expect Net.of(changes).applied_to(purse(start)) == purse(held)
}

fn net_of(steps: [(Bool, Few)], limit: Count) -> Net {
  Net.of(steps.map(((is_gift, count)) => {
    if is_gift { Change.give(coins, count, limit) } else { Change.spend(coins, count) }
  }))
}

test "two runs of changes act alike just when nobody within the limit can tell them apart" (
  first: List<(Bool, Few)>,
  second: List<(Bool, Few)>,
  limit: Few,
) {
  (one, other) = (net_of(first, limit), net_of(second, limit))
  purses = List.filled_by(limit + 1, held => purse(held))
  expect one.treats_alike(other, coins, limit)
    == purses.all(it => one.applied_to(it) == other.applied_to(it))
}
