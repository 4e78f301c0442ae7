// Toll, a small scene whose endings are easy to work out by hand, with its ids and its variations.
import ./building { at_least, needing, question, transfer, turn }
import ./editing
import ./scene { Clip, Event, Hold, Option, Scene, Thing, Walk }
import ./world { Id, Spot }

pub const hero = 1
pub const door = 2
pub const key = 3
pub const coins = 4
pub const toll = 20
pub const pay = 21
pub const refuse = 22
pub const run = 23
pub const tip = 30

pub fn walk_to(column: Int) -> Event {
  :walk(Walk { character: hero, to: Spot { column, row: 0 } })
}

pub fn scene_of(clips: [Clip]) -> Scene {
  Scene {
    title: "Toll",
    things: [
      Thing { id: hero, kind: :character, name: "Hero" },
      Thing { id: door, kind: :door, name: "Door" },
      Thing { id: key, kind: :key_item, name: "Key" },
      Thing { id: coins, kind: :supply, name: "Coins", stock: 5 },
    ],
    clips,
  }
}

// The hero walks and finds 2 coins. Paying 3 of them buys the key, and the door opens either way.
pub fn toll_scene(default: Id? = none) -> Scene {
  scene_of([
    Clip { id: 10, start: 0, length: 50, event: :hold(Hold { override: :controls }) },
    Clip { id: 11, start: 0, length: 20, event: walk_to(4) },
    Clip { id: 12, start: 10, event: transfer(coins, 2) },
    Clip { id: toll, start: 20, event: question(toll, default) },
    Clip { id: 13, start: 20, only_after: pay, event: transfer(coins, -3) },
    Clip { id: 14, start: 30, only_after: pay, event: turn(key, true) },
    Clip { id: 15, start: 40, event: turn(door, true) },
  ])
}

// After the toll comes a second choice, at which refusing is worth 10 coins. Neither has a default.
pub fn two_choice_scene() -> Scene {
  scene_of(
    toll_scene().clips + [
      Clip { id: tip, start: 45, event: question(tip) },
      Clip { id: 16, start: 45, only_after: tip + 2, event: transfer(coins, 10) },
    ]
  )
}

// Paying needs 3 coins and is the default, and running is a third answer, which is the fallback.
pub fn fallback_scene() -> Scene {
  var scene = needing(toll_scene(default: pay), pay, at_least(coins, 3))
  editing.change_choice(edit scene, toll, choice => {
    choice.options.push(Option { id: run, label: "Run" })
    choice.fallback = run
  })

  scene
}
