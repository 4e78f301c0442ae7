import ./compile { compile }
import ./examples
import ./fixtures { pay, refuse, toll, toll_scene }
import ./random_scenes { Recipe, scene_from }

fn skip_lists(scene: Scene) -> Text? {
  write_skip_lists(scene, Audit(compile(scene), scene.starting_world()))
}

test "a scene reads back as it was written" {
  scene = each(examples.north_gate(), examples.vault(), examples.blank())
  expect read_scene(write_scene(scene)) == scene
}

test "a random scene reads back too" (recipe: Recipe) {
  scene = scene_from(recipe)
  expect read_scene(write_scene(scene)) == scene
}

test "a damaged file is refused" {
  expect read_scene("[]") fails Unreadable { .. }
  expect read_scene(
    write_scene(toll_scene()).replace(`"start": 10`, `"start": -1`)
  ) fails Unreadable { .. }
  expect read_scene(
    write_scene(toll_scene()).replace(`"start": 10`, `"start": 6001`)
  ) fails Unreadable { .. }
  expect read_scene(write_scene(toll_scene(default: 99))) fails Unreadable { .. }
}

expect file_stem(Scene { ..toll_scene(), title: " Café: Act 2/3 " }) == "café-act-2-3"
expect file_stem(Scene { ..toll_scene(), title: "?" }) == "scene"

test "there are no skip lists while a choice needs a default" {
  expect skip_lists(toll_scene()) is none
}

test "the skip lists follow the default until the choice, and the player after it" {
  plan = json.decode<Plan>(skip_lists(toll_scene(default: pay)) else "")
  points = plan.branches[1].skip_points
  expect plan.branches[1].answers == [Named { id: refuse, name: "Refuse" }]
  expect points.map(point => point.from_ms) == [0, 1000, 2000, 2000, 4000, 5000]
  expect points.map(point => point.ends_as[0].id) == [pay, pay, pay, refuse, refuse, refuse]
  expect points.map(point => point.undo.size) == [1, 1, 1, 1, 1, 0]
  expect points[2].waiting_at == Named { id: toll, name: "Pay?" }
  expect points[0].apply == [
    Step { id: 1, name: "Hero", place: Spot { column: 4, row: 0 } },
    Step { id: 2, name: "Door", set: true },
    Step { id: 3, name: "Key", set: true },
    Step { id: 4, name: "Coins", take_up_to: 1, give: 0 },
  ]
  expect points[3].apply == [Step { id: 2, name: "Door", set: true }]
}

test "a door that closes and an item that's taken are written as off" {
  plan = json.decode<Plan>(skip_lists(examples.vault()) else "")
  switches = plan.branches[0].skip_points[0].apply.filter_map(step => (step.name, try step.set))
  expect switches
    == [("Vault door", true), ("Stairs", false), ("Moon opal", true), ("Old sword", false)]
}
