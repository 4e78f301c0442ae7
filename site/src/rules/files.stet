// The files that the page reads and writes: a scene, and its skip lists for a game to use.
import json { Json }
import unicode
import ./audit { Audit, Boundary, boundaries }
import ./branches { settle_picks }
import ./compile { flaw_in }
import ./net { Net }
import ./report { overrides_of }
import ./scene { Override, Scene }
import ./script { Picks }
import ./skipping { skip_list }
import ./staging { ms_per_tick }
import ./wording
import ./world { Id, Spot }

pub data Unreadable { reason: Text }

pub fn write_scene(scene: Scene) -> Text { json.pretty(json.encode(scene)) }

pub fn read_scene(text: Str) -> Scene {
  scene = json.decode<Scene>(text) catch e {
    fail Unreadable { reason: "It isn't a scene file ({e})." }
  }

  if flaw_in(scene) is some(flaw) { fail Unreadable { reason: flaw.message } }
  scene
}

pub fn file_stem(scene: Scene) -> Text {
  var spaced = ""
  for char in unicode.lower(scene.title).chars {
    spaced.push_char(if unicode.is_word_char(char) { char } else { ' ' })
  }

  wording.or_else(spaced.words().list().join("-"), "scene")
}

data Named is Json { id: Id, name: Text }

// Only the fields that apply are written. A game takes first, stopping at zero, and then gives.
data Step is Json {
  id: Id,
  name: Text,
  take_up_to: Int? = none,
  give: Int? = none,
  set: Bool? = none,
  place: Spot? = none,
}

data SkipPoint is Json {
  from_ms: Int,
  waiting_at: Named?,
  ends_as: List<Named>,
  apply: List<Step>,
  undo: List<Override>,
}

data BranchPlan is Json { answers: List<Named>, skip_points: List<SkipPoint> }
data Plan is Json { scene: Text, branches: List<BranchPlan> }

// Returns none while a choice needs a default, since some of the lists would then be guesses.
pub fn write_skip_lists(scene: Scene, audit: Audit) -> Text? {
  if not audit.missing.is_empty() { return none }
  branches = audit.branches.map(branch => BranchPlan {
    answers: answers(scene, branch.picks),
    skip_points: boundaries(audit.script, branch.picks)
      .map(at => skip_point(scene, audit, branch.picks, at)),
  })

  json.pretty(json.encode(Plan { scene: wording.title(scene), branches }))
}

fn skip_point(scene: Scene, audit: Audit, picks: Picks, at: Boundary) -> SkipPoint {
  list = skip_list(audit.script, at.played, picks, audit.defaults)
  SkipPoint {
    from_ms: at.time * ms_per_tick,
    waiting_at: at.waiting_at.map(id => Named { id, name: wording.label_of(scene, id) }),
    ends_as: answers(scene, settle_picks(audit.script, list.picks)),
    apply: steps(scene, list.changes),
    undo: overrides_of(scene, list.undo),
  }
}

fn answers(scene: Scene, picks: Picks) -> List<Named> {
  picks.values().map(id => Named { id, name: wording.option_label(scene, id) })
}

fn steps(scene: Scene, changes: Net) -> List<Step> {
  scene.things.filter_map(thing => {
    step = Step { id: thing.id, name: wording.name(thing) }
    if changes.trades.get(thing.id) is some(trade) {
      return Step { ..step, take_up_to: trade.spend, give: trade.gain }
    }

    match try changes.settings.get(thing.id) {
      :at(spot) => Step { ..step, place: spot }
      :on => Step { ..step, set: true }
      :off => Step { ..step, set: false }
      :walking => panic("every walk that starts also ends")
    }
  })
}
