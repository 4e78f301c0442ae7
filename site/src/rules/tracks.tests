import ./toll_scenes { scene_of, toll_scene, walk_to }

test "clips that touch share a lane, and clips that overlap don't" {
  clips = [(0, 20), (10, 30), (20, 5), (22, 5), (40, 5)].map(((start, length)) => {
    Clip { id: 10 + start, start, length, event: walk_to(1) }
  })

  placed = bars(scene_of(clips), clips, 4.0, 100)
  expect placed.map(bar => Int(bar.lane)) == [0, 1, 0, 2, 0]
  expect (placed[1].left, placed[1].width) == (40.0, 120.0)
}

expect span(scene_of([])) == 120 and span(toll_scene()) == 120
expect span(scene_of([Clip { id: 10, start: 95, length: 20, event: walk_to(1) }])) == 150
