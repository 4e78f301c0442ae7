// The file of skip lists that a game reads, from the outside in. Games depend on these fields, and
// README.md tells their programmers how to use them. A field that defaults to none is left out
// unless it applies.
import json { Json }
import ./scene { Override }
import ./world { Count, Id, Spot }

// The whole file. `scene` is the title.
pub data Plan { scene: Text, branches: List<BranchPlan> }

// One way to answer the choices, with how it ends if it's watched, and each place to skip it from.
pub data BranchPlan {
  answers: List<Named>,
  ends_at_ms: Int,
  undo_at_end: List<Override>,
  skip_points: List<SkipPoint>,
}

// It has `ends_as` and `apply` if every player's skip goes the same way, and otherwise `outcomes`.
pub data SkipPoint {
  from_ms: Int,
  waiting_at: Named?,
  ends_as: List<Named>? = none,
  apply: List<Step>? = none,
  outcomes: List<Outcome>? = none,
  undo: List<Override>,
}

// How a skip goes for a player who passes all the tests in `when`.
pub data Outcome { when: List<Test>, ends_as: List<Named>, apply: List<Step> }

// A test of one thing that the player has at the moment of the skip.
pub data Test {
  id: Id,
  name: Text,
  is_on: Bool? = none,
  at_least: Int? = none,
  less_than: Int? = none,
}

// What a skip does to one thing. For a supply, a game takes first, stopping at zero, then gives,
// and then drops whatever is over `at_most`.
pub data Step {
  id: Id,
  name: Text,
  take_up_to: Int? = none,
  give: Int? = none,
  at_most: Count? = none,
  set: Bool? = none,
  place: Spot? = none,
}

// A choice or an answer.
pub data Named { id: Id, name: Text }

pub Plan is Json
pub BranchPlan is Json
pub SkipPoint is Json
pub Outcome is Json
pub Test is Json { is_on as "is" }
pub Step is Json
pub Named is Json
