// The designer's scenes, which are saved in the browser, and what's worked out from the open one.
import json { Json }
import storage
import ../rules/audit { Audit }
import ../rules/compile { compile, flaw_in }
import ../rules/examples
import ../rules/scene { Scene }

// Only a scene that compiles is ever kept, so the rest of the page can rely on having a script.
type SoundScene = Scene where flaw_in(it) is none

data Library is Json { scenes: List<SoundScene>, open: Int = 0 } where 0 <= open < scenes.size

fn first_library() -> Library {
  Library { scenes: [examples.north_gate(), examples.vault()] }
}

live library = storage.slot("cutscenes", first_library())

pub live scene: Scene = @library.value.scenes[@library.value.open]

// These are separate steps so that a change of words alone doesn't run the checks again.
pub live script = compile(@scene) catch _ { panic("only sound scenes are kept") }
pub live start = @scene.starting_world()
pub live audit = Audit(@script, @start)
