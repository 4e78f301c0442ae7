import ./building { at_least }
import ./script { Answer, Lock, Question }
import ./world { Change, Limits }

const coins = 0

// Choice 10 has the options 11 and 12, choice 20 has 21 and 22, and so on.
fn answers(options: [Id]) -> List<Answer> {
  options.map(option => Answer { choice: option / 10 * 10, option })
}

fn ask(choice: Id, after: [Id] = [], default: Id? = none) -> Cue {
  Cue {
    time: 0,
    clip: choice,
    path: answers(after),
    action: :ask(Question { options: [choice + 1, choice + 2], default, fallback: choice + 1 }),
  }
}

fn does(change: Change, after: [Id] = []) -> Cue {
  Cue { time: 0, clip: 1, path: answers(after), action: :change(change) }
}

fn script_of(cues: [Cue]) -> Script { Script.of(cues) else panic("the cues are in order") }

fn marked(cues: [Cue]) -> List<Id> {
  script = script_of(cues)
  ways = all_picks(script) else panic("there are few branches")
  branches = ways.map(picks => Branch.of(script, picks))
  find_marks(script, branches).keys()
}

test "a script is refused if its branches wouldn't make sense" {
  expect Script.of([ask(10), ask(10)]) is none
  expect Script.of([ask(10, default: 21)]) is none
  expect Script.of([
    Cue { time: 0, clip: 10, action: :ask(Question { options: [], fallback: 11 }) },
  ]) is none
  expect Script.of([ask(10), ask(20, after: [12]), does(:give(coins, 1, none), after: [22])])
    is none
}

test "a script is refused if a skip's fallback could be locked" {
  locks = [Lock { option: 11, need: at_least(coins, 5) }]
  question = Question { options: [11, 12], locks, fallback: each(11, 12) }
  script = Script.of([Cue { time: 0, clip: 10, action: :ask(question) }])
  expect (script is none) == (question.fallback == 11)
}

test "a script is refused if a gift doesn't stop at its supply's limit" {
  limits: Limits = Map.of([coins], id => (id, 3))
  expect Script.of([does(:give(coins, 1, 3))], limits: limits) is not none
  expect Script.of([does(:give(coins, 1, each(none, some(4))))], limits: limits) is none
}

test "a choice inside a branch forks only that branch" {
  ways = all_picks(script_of([ask(10), ask(20, after: [12])])) else []
  expect ways.map(picks => picks.values()) == [[11], [12, 21], [12, 22]]
}

test "a script with no choices has one branch" { expect all_picks(script_of([]))?.size == 1 }

test "six choices in a row fit, and seven don't" {
  expect all_picks(script_of(List.filled_by(6, n => ask(10 * n + 10))))?.size == 64
  expect all_picks(script_of(List.filled_by(7, n => ask(10 * n + 10)))) is none
}

test "a 65th branch is one too many" {
  expect all_picks(script_of([ask(10)] + List.filled_by(6, n => ask(10 * n + 20, after: [11]))))
    is none
}

test "only a choice that can change the ending needs a default" {
  expect marked([ask(10), ask(20), does(:give(coins, 1, none), after: [22])]) == [20]
  expect marked([ask(10, default: 11), does(:give(coins, 1, none), after: [12])]) == []
}

test "answers that reach the same ending in different ways need no default" {
  gifts = [does(:give(coins, 2, none), after: [11]), does(:give(coins, 5, none), after: [12])]
  expect marked([ask(10)] + gifts + [does(:spend(coins, 3), after: [12])]) == []
}

test "a gift that's taken back is as good as none, but a payment that's refunded isn't" {
  (gift, payment) = (does(:give(coins, 5, none), after: [11]), does(:spend(coins, 5), after: [11]))
  expect marked([ask(10), gift, payment]) == []
  expect marked([ask(10), payment, gift]) == [10]
}

test "a choice that leads to one that matters needs a default too" {
  cues = [ask(10), ask(20, after: [12]), does(:give(coins, 1, none), after: [12, 22])]
  expect marked(cues) == [10, 20]
}

test "a choice needs a default even if it only matters after another one" {
  cues = [
    ask(10),
    ask(20),
    does(:give(coins, 1, none), after: [12]),
    does(:spend(coins, 1), after: [22]),
  ]
  expect marked(cues) == [10, 20]
}

test "a skip stops only at a choice that's on its way" {
  cues = [ask(10), ask(20, after: [12])]
  expect first_stop(cues, with_pick(Picks(), 10, 12), [20]) == 20
  expect first_stop(cues, with_pick(Picks(), 10, 11), [20]) is none
}

test "a wish for an option that's gone, or out of reach, is dropped" {
  script = script_of([ask(10), ask(20, after: [12])])
  expect settle_picks(script, with_pick(with_pick(Picks(), 10, 99), 20, 22)).values() == [11]
  expect settle_picks(script, with_pick(Picks(), 10, 12)).values() == [12, 21]
}
