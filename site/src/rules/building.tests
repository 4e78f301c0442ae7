// Ways for tests to build any scene, and to audit it.
import ./audit { Audit }
import ./compile { compile }
import ./editing
import ./scene {
  Amount, Choice, Clip, Event, Minimum, Need, Option, Scene, Stock, Switch, Thing, Transfer,
}
import ./script { Tick }
import ./world { Id }

// A choice whose answers have the next two ids.
pub fn question(id: Id, default: Id? = none) -> Event {
  options = [Option { id: id + 1, label: "Pay" }, Option { id: id + 2, label: "Refuse" }]
  :choice(Choice { prompt: "Pay?", options, default })
}

// A gift, or a payment if the amount is negative.
pub fn transfer(supply: Id, amount: Int) -> Event {
  :transfer(Transfer { supply, amount: amount.abs(), is_gift: amount > 0 })
}

pub fn turn(thing: Id, is_on: Bool) -> Event { :switch(Switch { thing, is_on }) }

pub fn at_least(supply: Id, amount: Int) -> Need { :at_least(Minimum { supply, amount }) }

pub fn having(thing: Id, is_on: Bool) -> Need { :switch(Switch { thing, is_on }) }

pub fn needing(take scene: Scene, option: Id, need: Need?) -> Scene {
  editing.set_need(edit scene, option, need)
  scene
}

// The supply starts at `stock`, and has that limit.
pub fn limited(take scene: Scene, supply: Id, stock: Stock, limit: Amount?) -> Scene {
  for edit thing in scene.things {
    if thing.id == supply { thing = Thing { ..thing, stock, limit } }
  }

  scene
}

pub fn with_default(take scene: Scene, option: Id) -> Scene {
  owner = scene.choice_with(option)?.id else panic("a choice has that option")
  editing.change_choice(edit scene, owner, choice => choice.default = option)
  scene
}

pub fn with_clip(take scene: Scene, start: Tick, event: Event, only_after: Id? = none) -> Scene {
  _ = editing.add_clip(edit scene, Clip { id: 0, start, only_after, event })
  scene
}

pub fn audit_of(scene: Scene) -> Audit { Audit(compile(scene), scene.starting_world()) }
