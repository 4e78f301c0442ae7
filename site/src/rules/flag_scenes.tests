// A scene whose skip lists multiply, for tests of the limit on them.
import ./building { having, needing, question }
import ./scene { Clip, Event, Line, Scene, Thing }

// Six choices from 30.0s, whose defaults each need a flag, after lines at 1.0s, 4.0s and so on.
pub fn six_flag_scene(line_count: Size) -> Scene {
  things = List.filled_by(6, n => Thing { id: n + 1, kind: :flag, name: "Flag {n + 1}" })
  line: Event = :line(Line { speaker: none, text: "Hm" })
  clips = List.filled_by(line_count, n => Clip { id: 100 + n, start: 10 + 30 * n, event: line })
  var scene = Scene { title: "Flags", things, clips }
  for flag in 1..=6 {
    id = 10 * flag
    scene.clips.push(Clip { id, start: 290 + 10 * flag, event: question(id, id + 1) })
    scene = needing(scene, id + 1, having(flag, true))
  }

  scene
}
