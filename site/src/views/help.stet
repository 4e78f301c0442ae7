import widgets/dialog
import widgets/shortcuts
import ../state/commands

pub view Help() {
  <dialog.Dialog aria-label="How it works" class="help" on.close={commands.set_help(false)}>
    <h2>"How it works"</h2>
    <p>
      "A player who skips a cutscene should still get the key. This page works out what a skip has to do, from any moment of any branch, and compares the result with watching to the end."
    </p>
    <div class="parts">
      <ol>
        <li>
          <b>"Lay out the scene. "</b>
          "A track's + adds a clip at the playhead. Drag a clip to move it, or its end to stretch it. With Shift, all that follows moves too."
        </li>
        <li>
          <b>"Branch it. "</b>
          "Add a choice, and set other clips to play only after one of its answers. An answer can need an item, a flag, a door or enough of a supply, and is locked for a player without it."
        </li>
        <li>
          <b>"Read the strips. "</b>
          "Each block is a place to skip from. Green ends the same as watching. Amber has to stop and ask, because a choice that matters has no default."
        </li>
        <li>
          <b>"Export the skip lists "</b>
          "once it's all green. Your scenes are kept in this browser."
        </li>
      </ol>
      <shortcuts.Sheet commands={commands.all}/>
    </div>
    <footer><button class="primary" on.click={commands.set_help(false)}>"Got it"</button></footer>
  </dialog.Dialog>
}
