import ./script { Action, Answer, Question }
import ./world { Setting }

const coins = 0
const key = 1
const toll = 10
const pay = 11
const refuse = 12
const no_controls = 20

const start = World {
  counts: Map.of([coins], id => (id, 5)),
  settings: Map.of([key], id => (id, Setting.off)),
}

fn picking(option: Id) -> Picks { Map.of([toll], choice => (choice, option)) }

fn only_after(option: Id, change: Change) -> Cue {
  Cue { time: 2, clip: 30, path: [Answer { choice: toll, option }], action: :change(change) }
}

fn toll_script() -> Script {
  Script.of([
    Cue { time: 0, clip: no_controls, action: :hold },
    Cue { time: 0, clip: 21, action: :change(:give(coins, 2, none)) },
    Cue { time: 1, clip: toll, action: :ask(Question { options: [pay, refuse], fallback: pay }) },
    only_after(pay, :spend(coins, 3)),
    only_after(pay, :set(key, :on)),
    Cue { time: 3, clip: no_controls, action: :release },
  ]) else panic("the cues are in order")
}

test "a skip before the choice takes the default" {
  end = skip(toll_script(), 0, start, picking(refuse), picking(pay))
  expect end.world.counts.get(coins) == 4 and end.world.settings.get(key) == Setting.on
}

test "a skip after the choice keeps the player's answer" {
  end = skip(toll_script(), 3, start, picking(refuse), picking(pay))
  expect end.world.counts.get(coins) == 7 and end.world.settings.get(key) == Setting.off
}

test "coins that were already given aren't on the list" {
  expect skip_list(toll_script(), 1, picking(refuse), picking(refuse)).changes.gain(coins) == 2
  expect skip_list(toll_script(), 2, picking(refuse), picking(refuse)).changes.gain(coins) == 0
}

test "a temporary change is on the list just while it's in force" {
  undone =
    List.filled_by(7, played => skip_list(toll_script(), played, picking(pay), picking(pay)).undo)
  expect undone.map(ids => ids.size) == [0, 1, 1, 1, 1, 1, 0]
}

test "a skip at the end has nothing to do" {
  expect skip_list(toll_script(), 6, picking(pay), picking(pay)).changes == Net {}
}

test "a cue can't come before the choice that it depends on" {
  question = Cue {
    time: 3,
    clip: toll,
    action: :ask(Question { options: [pay, refuse], fallback: pay }),
  }

  expect Script.of([only_after(pay, :set(key, :on)), question]) is none
}
