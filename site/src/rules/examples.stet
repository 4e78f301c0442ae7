// The scenes that the page comes with.
import ./scene {
  Amount, Choice, Clip, Event, Hold, Length, Line, Option, Override, Scene, Start, Switch, Thing,
  Transfer, Walk,
}
import ./world { Column, Id, Row, Spot }

pub fn blank() -> Scene {
  Scene {
    title: "Untitled scene",
    backdrop: :forest,
    things: [
      Thing { id: 1, kind: :character, name: "Hero", spot: spot(3, 2) },
      Thing { id: 2, kind: :door, name: "Door", spot: spot(7, 0) },
      Thing { id: 3, kind: :key_item, name: "Key" },
    ],
    clips: [],
  }
}

// Its second choice has no default on purpose, so that there's something to mend.
pub fn north_gate() -> Scene {
  (wren, brann, moth, gate, key, map, coins, tonics, paid, owes) = (1, 2, 3, 4, 5, 6, 7, 8, 9, 10)
  (pay, bluff, favor, buy) = (21, 22, 23, 24)
  things: List<Thing> = [
    Thing { id: wren, kind: :character, name: "Wren", spot: spot(1, 3) },
    Thing {
      id: brann,
      kind: :character,
      name: "Brann",
      spot: spot(7, 1),
      look: :helmet,
      tint: :red,
    },
    Thing {
      id: moth,
      kind: :character,
      name: "Moth",
      spot: spot(12, 2),
      look: :wizard,
      tint: :violet,
    },
    Thing { id: gate, kind: :door, name: "North gate", spot: spot(7, 0) },
    Thing { id: key, kind: :key_item, name: "Brass key" },
    Thing { id: map, kind: :key_item, name: "Sewer map", emblem: :map },
    Thing { id: coins, kind: :supply, name: "Coins", emblem: :coins, stock: 12 },
    Thing { id: tonics, kind: :supply, name: "Tonics", emblem: :potion },
    Thing { id: paid, kind: :flag, name: "Paid the toll" },
    Thing { id: owes, kind: :flag, name: "Owes Moth" },
  ]

  everyone: List<Clip> = [
    at(0, throughout(:controls)),
    at(0, walk(wren, 5, 2), length: 22),
    at(18, says(brann, "Halt. Nobody passes the north gate after dark."), length: 32),
    at(18, camera_on(brann), length: 30),
    at(50, asks("How do you get past him?", [(pay, "Pay the toll"), (bluff, "Bluff")], pay)),
    at(140, walk(brann, 9, 0), length: 14),
    at(146, camera_on(gate), length: 40),
    at(150, walk(wren, 7, 0), length: 26),
    at(156, turns_on(gate)),
    at(156, says(none, "The key turns, and the gate groans open."), length: 32),
  ]
  paying: List<Clip> = [
    at(50, says(wren, "Five coins, and you never saw me."), length: 28),
    at(56, transfer(coins, 5, is_gift: false)),
    at(62, turns_on(paid)),
    at(80, says(brann, "Saw who? Here. Lock it behind you."), length: 28),
    at(88, turns_on(key)),
    at(110, says(brann, "And drink these. It's cold out there."), length: 28),
    at(118, transfer(tonics, 2, is_gift: true)),
  ]
  bluffing: List<Clip> = [
    at(50, says(wren, "Stand aside. I'm the royal inspector of gates."), length: 28),
    at(60, walk(moth, 3, 2), length: 22),
    at(80, says(moth, "He won't buy that. But I have a spare key…"), length: 28),
    at(108, asks("What do you offer Moth?", [(favor, "A favor"), (buy, "Eight coins")], none)),
  ]
  owing: List<Clip> = [
    at(108, says(moth, "I'll collect. Take the map too, and stay alive."), length: 30),
    at(112, turns_on(key)),
    at(120, turns_on(map)),
    at(134, turns_on(owes)),
  ]
  buying: List<Clip> = [
    at(108, says(moth, "A pleasure. We've never met."), length: 30),
    at(112, transfer(coins, 8, is_gift: false)),
    at(124, turns_on(key)),
  ]

  clips = everyone
    + after(pay, paying)
    + after(bluff, bluffing)
    + after(favor, owing)
    + after(buy, buying)
  Scene { title: "The North Gate", things, clips: numbered(clips) }
}

// Its first choice changes only what's said, so it needs no default.
pub fn vault() -> Scene {
  (pip, queen, vault_door, way_out, gem, sword, cursed) = (1, 2, 3, 4, 5, 6, 7)
  (joke, bow, steal, leave) = (21, 22, 23, 24)
  things: List<Thing> = [
    Thing { id: pip, kind: :character, name: "Pip", spot: spot(2, 1), look: :cap, tint: :green },
    Thing {
      id: queen,
      kind: :character,
      name: "Isolde",
      spot: spot(10, 2),
      look: :crown,
      tint: :blue,
    },
    Thing { id: vault_door, kind: :door, name: "Vault door", spot: spot(11, 0) },
    Thing { id: way_out, kind: :door, name: "Stairs", spot: spot(2, 0), is_on: true },
    Thing { id: gem, kind: :key_item, name: "Moon opal", emblem: :gem },
    Thing { id: sword, kind: :key_item, name: "Old sword", emblem: :sword, is_on: true },
    Thing { id: cursed, kind: :flag, name: "Cursed" },
  ]

  everyone: List<Clip> = [
    at(0, throughout(:controls)),
    at(0, throughout(:bars)),
    at(0, walk(pip, 6, 2), length: 20),
    at(12, :switch(Switch { thing: way_out, is_on: false })),
    at(20, says(queen, "Three hundred years, and they send me a child."), length: 30),
    at(50, asks("How do you greet a ghost?", [(joke, "Joke"), (bow, "Bow")], none)),
    at(76, says(queen, "The opal is yours, if you leave your sword."), length: 30),
    at(106, asks("Do you give up the sword?", [(leave, "Trade"), (steal, "Grab the opal")], leave)),
    at(122, turns_on(gem)),
    at(140, turns_on(vault_door)),
    at(140, walk(pip, 11, 0), length: 26),
  ]
  trading: List<Clip> = [
    at(106, says(queen, "Then go in peace, by the back way."), length: 30),
    at(108, :switch(Switch { thing: sword, is_on: false })),
  ]
  stealing: List<Clip> = [
    at(106, walk(pip, 9, 2), length: 8),
    at(114, :hold(Hold { override: :lights }), length: 40),
    at(114, says(queen, "Run, then. It will follow you."), length: 28),
    at(132, turns_on(cursed)),
  ]

  clips = everyone
    + after(joke, [at(50, says(pip, "You don't look a day over two hundred."), length: 26)])
    + after(bow, [at(50, says(pip, "Your Late Majesty."), length: 26)])
    + after(leave, trading)
    + after(steal, stealing)
  Scene { title: "The Queen's Vault", backdrop: :vault, things, clips: numbered(clips) }
}

fn spot(column: Column, row: Row) -> Spot { Spot { column, row } }

fn at(start: Start, event: Event, length: Length = 20) -> Clip {
  Clip { id: 0, start, length, event }
}

fn after(option: Id, clips: [Clip]) -> List<Clip> {
  clips.map(clip => Clip { ..clip, only_after: option })
}

fn numbered(clips: [Clip]) -> List<Clip> {
  List.filled_by(clips.size, i => Clip { ..clips[i], id: 100 + i })
}

fn walk(character: Id, column: Column, row: Row) -> Event {
  :walk(Walk { character, to: spot(column, row) })
}

fn says(speaker: Id?, text: Str) -> Event { :line(Line { speaker, text }) }

fn asks(prompt: Str, options: [(Id, Str)], default: Id?) -> Event {
  :choice(Choice { prompt, options: options.map(((id, label)) => Option { id, label }), default })
}

fn turns_on(thing: Id) -> Event { :switch(Switch { thing, is_on: true }) }

fn transfer(supply: Id, amount: Amount, is_gift: Bool) -> Event {
  :transfer(Transfer { supply, amount, is_gift })
}

fn camera_on(focus: Id) -> Event { :hold(Hold { override: :camera, focus }) }

fn throughout(override: Override) -> Event { :hold(Hold { override, lasts_to_end: true }) }
