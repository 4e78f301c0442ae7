// The Queen's Vault's ids, and that example with a flag or a supply at stake in its first choice.
import ./building { transfer, turn, with_clip }
import ./examples
import ./scene { Amount, Scene, Thing }
import ./script { Tick }

pub const stairs = 4
pub const cursed = 7
pub const joke = 21
pub const trade = 24

const candles = 8
const bow = 22

// Joking sets Cursed at `start`, and every branch clears it at 11.0s.
pub fn cursed_vault(start: Tick) -> Scene {
  scene = with_clip(examples.vault(), start, turn(cursed, true), only_after: joke)
  with_clip(scene, 110, turn(cursed, false))
}

// Joking is worth 3 Candles, and bowing 5.
pub fn candle_vault(limit: Amount?) -> Scene {
  var scene = examples.vault()
  scene.things.push(Thing { id: candles, kind: :supply, name: "Candles", limit })
  for (option, amount) in [(joke, 3), (bow, 5)] {
    scene = with_clip(scene, 60, transfer(candles, amount), only_after: option)
  }

  scene
}
