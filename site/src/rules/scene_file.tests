import ./building { at_least, having, limited, needing }
import ./examples
import ./gate_scenes { gate_coins }
import ./random_scenes { Recipe, scene_from }
import ./toll_scenes { coins, fallback_scene, key, pay, refuse, toll_scene }

fn refusal_of(text: Str) -> Text {
  _ = read_scene(text) catch e { return e.reason }
  ""
}

test "a scene reads back as it was written" {
  scene = each(examples.north_gate(), examples.vault(), examples.blank())
  expect read_scene(write_scene(scene)) == scene
}

test "a random scene reads back too" (recipe: Recipe) {
  scene = scene_from(recipe)
  expect read_scene(write_scene(scene)) == scene
}

test "needs and a fallback read back, and a scene without them doesn't mention them" {
  scene = needing(fallback_scene(), refuse, having(key, false))
  expect read_scene(write_scene(scene)) == scene
  plain = write_scene(toll_scene(default: pay))
  expect not plain.contains("need") and not plain.contains("fallback")
}

test "a file is refused, with the reason, if a need is unsound" {
  text = json.encode(needing(toll_scene(), pay, at_least(coins, 77)))
  expect refusal_of(text.replace(":77", each(":0", ":10000"))).contains("from 1 to 9999")
  expect refusal_of(text.replace(`"supply":4,"amount":77`, `"supply":3,"amount":77`))
    == "An answer needs something that isn't in the cast, or is of the wrong kind."
  expect refusal_of(write_scene(needing(read_scene(text), refuse, at_least(coins, 1))))
    == "A choice has to keep an answer that needs nothing, or a player could be stuck."
}

test "a limit reads back, and a scene without one doesn't mention it" {
  scene = limited(examples.north_gate(), gate_coins, 1, each(1, 9999))
  expect read_scene(write_scene(scene)) == scene
  expect not write_scene(examples.north_gate()).contains("limit")
}

test "a damaged file is refused" {
  expect read_scene("[]") fails Unreadable { .. }
  expect read_scene(
    write_scene(toll_scene()).replace(`"start": 10`, `"start": -1`)
  ) fails Unreadable { .. }
  expect read_scene(
    write_scene(toll_scene()).replace(`"start": 10`, `"start": 6001`)
  ) fails Unreadable { .. }
  expect read_scene(write_scene(toll_scene(default: 99))) fails Unreadable { .. }
}
