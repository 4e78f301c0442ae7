// The file that a scene is exported to, to be imported and edited later.
import json
import ./compile { flaw_in }
import ./scene { Scene }

pub data Unreadable { reason: Text }

pub fn write_scene(scene: Scene) -> Text { json.pretty(json.encode(scene)) }

pub fn read_scene(text: Str) -> Scene {
  scene = json.decode<Scene>(text) catch e {
    fail Unreadable { reason: "It isn't a scene file ({e})." }
  }

  if flaw_in(scene) is some(flaw) { fail Unreadable { reason: flaw.message } }
  scene
}
