import ./toll_scenes { toll_scene }

expect file_stem(Scene { ..toll_scene(), title: " Café: Act 2/3 " }) == "café-act-2-3"
expect file_stem(Scene { ..toll_scene(), title: "?" }) == "scene"

test "a file's name is cut only if it's too long, and never within a character or after a dash" {
  (title, stem) = each(
    ("a".repeat(227), "a".repeat(227)),
    ("a".repeat(228), "a".repeat(227)),
    ("北".repeat(80), "北".repeat(75)),
    ("a".repeat(226) + " b", "a".repeat(226)),
  )
  expect file_name(Scene { ..toll_scene(), title }, :skips) == "{stem}.skips.json"
}
