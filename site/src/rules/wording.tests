import ./toll_scenes { toll_scene }

expect seconds(0) == "0.0s" and seconds(125) == "12.5s"
expect spot_name(Spot { column: 13, row: 4 }) == "N5"
expect name(Thing { id: 1, kind: :key_item, name: " " }) == "Unnamed key item"

test "each clip says what it does" {
  scene = toll_scene()
  expect scene.clips.map(clip => clip_label(scene, clip)) == [
    "Hide controls", "Hero to E1", "Give 2 Coins", "Pay?", "Take 3 Coins", "Give Key", "Open Door",
  ]
}

test "each kind of thing has its own words" {
  scene = toll_scene()
  expect scene.things.map(thing => state_of(thing, scene.starting_world()))
    == ["at A1", "closed", "not held", "5"]
}
