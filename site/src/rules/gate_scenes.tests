// The North Gate's ids, and that example with needs or limits added.
import ./building { at_least, limited, needing, with_default }
import ./examples
import ./scene { Amount, Scene, Stock }

pub const gate_coins = 7
pub const tonics = 8
pub const pay_the_toll = 21
pub const bluff = 22
pub const favor = 23
pub const eight_coins = 24

// "Pay the toll" needs 5 Coins.
pub fn toll_gate(stock: Stock) -> Scene {
  scene = needing(examples.north_gate(), pay_the_toll, at_least(gate_coins, 5))
  limited(scene, gate_coins, stock, none)
}

// "Eight coins" needs 8 as well.
pub fn two_toll_gate(stock: Stock) -> Scene {
  needing(toll_gate(stock), eight_coins, at_least(gate_coins, 8))
}

// The player has 6 Coins, and "Eight coins" needs 8 and is its choice's default.
pub fn small_purse_gate(limit: Amount) -> Scene {
  scene = needing(examples.north_gate(), eight_coins, at_least(gate_coins, 8))
  limited(with_default(scene, eight_coins), gate_coins, 6, limit)
}
