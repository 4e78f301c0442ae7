// The two examples with needs or limits added, which tests of the rules and of the page share.
import ./editing
import ./examples
import ./fixtures { at_least, having, limited, needing, question }
import ./scene { Amount, Clip, Event, Line, Scene, Switch, Thing, Transfer }
import ./script { Tick }
import ./world { Id }

// In The North Gate.
pub const coins = 7
pub const tonics = 8
pub const pay = 21
pub const bluff = 22
pub const favor = 23
pub const eight_coins = 24

// "Pay the toll" needs 5 Coins.
pub fn toll_gate(stock: Int) -> Scene {
  var scene = needing(examples.north_gate(), pay, at_least(5, supply: coins))
  for edit thing in scene.things {
    if thing.id == coins { thing.stock = stock }
  }

  scene
}

// "Eight coins" needs 8 as well.
pub fn two_toll_gate(stock: Int) -> Scene {
  needing(toll_gate(stock), eight_coins, at_least(8, supply: coins))
}

// The player has 6 Coins, and "Eight coins" needs 8 and is its choice's default.
pub fn small_purse_gate(limit: Amount) -> Scene {
  scene = needing(examples.north_gate(), eight_coins, at_least(8, supply: coins))
  limited(with_default(scene, eight_coins), coins, 6, limit)
}

pub fn with_default(take scene: Scene, option: Id) -> Scene {
  owner = scene.choice_with(option)?.id else panic("a choice has that option")
  editing.change_choice(edit scene, owner, choice => choice.default = option)
  scene
}

pub fn with_clip(take scene: Scene, start: Tick, event: Event, only_after: Id? = none) -> Scene {
  _ = editing.add_clip(edit scene, Clip { id: 0, start, only_after, event })
  scene
}

pub fn coin_change(amount: Int) -> Event {
  :transfer(Transfer { supply: coins, amount: amount.abs(), is_gift: amount > 0 })
}

// In The Queen's Vault.
pub const stairs = 4
pub const cursed = 7
pub const joke = 21
pub const bow = 22
pub const candles = 8
pub const trade = 24

pub fn turn(thing: Id, is_on: Bool) -> Event { :switch(Switch { thing, is_on }) }

// Joking sets Cursed at `start`, and every branch clears it at 11.0s.
pub fn cursed_vault(start: Tick) -> Scene {
  scene = with_clip(examples.vault(), start, turn(cursed, true), only_after: joke)
  with_clip(scene, 110, turn(cursed, false))
}

// Joking is worth 3 Candles, and bowing 5.
pub fn candle_vault(limit: Amount?) -> Scene {
  var scene = examples.vault()
  scene.things.push(Thing { id: candles, kind: :supply, name: "Candles", limit })
  for (option, amount) in [(joke, 3), (bow, 5)] {
    gift = Transfer { supply: candles, amount, is_gift: true }
    scene = with_clip(scene, 60, :transfer(gift), only_after: option)
  }

  scene
}

// Six choices from 30.0s, whose defaults each need a flag, after lines at 1.0s, 4.0s and so on.
pub fn six_flag_scene(line_count: Size) -> Scene {
  things = List.filled_by(6, n => Thing { id: n + 1, kind: :flag, name: "Flag {n + 1}" })
  line: Event = :line(Line { speaker: none, text: "Hm" })
  clips = List.filled_by(line_count, n => Clip { id: 100 + n, start: 10 + 30 * n, event: line })
  var scene = Scene { title: "Flags", things, clips }
  for flag in 1..=6 {
    id = 10 * flag
    scene.clips.push(Clip { id, start: 290 + 10 * flag, event: question(id, id + 1) })
    scene = needing(scene, id + 1, having(flag, true))
  }

  scene
}
