// The bar along the top: the scene's title, the overall verdict, and the page's commands.
import icons { Icon }
import ../state/commands
import ../state/document
import ../state/history
import ../state/selection
import ./icon_button { IconButton }
import ./scene_menu { SceneMenus }

pub view TopBar() {
  <header>
    <h1><Icon name={icons.clapperboard}/> "Safe to Skip"</h1>
    <div class="middle">
      <input
        class="title"
        aria-label="Scene title"
        placeholder="Untitled scene"
        value={document.scene.title}
        on.input={document.change(scene => scene.title = value, field: "title")}
      />
      <Headline/>
    </div>
    <div class="commands">
      <IconButton
        label="Undo"
        icon={icons.undo_2}
        disabled={not history.can_undo}
        on.click={document.undo()}
      />
      <IconButton
        label="Redo"
        icon={icons.redo_2}
        disabled={not history.can_redo}
        on.click={document.redo()}
      />
      <SceneMenus/>
      <IconButton
        label="Help"
        icon={icons.circle_question_mark}
        on.click={commands.set_help(true)}
      />
    </div>
  </header>
}

view Headline() {
  live marked = document.audit.marks.keys()

  <div class="headline" role="status">
    if @marked.first() is some(first) {
      <button class="unsafe" on.click={selection.select_clip(first)}>
        <Icon name={icons.triangle_alert}/>
        "{@marked.size.with_noun("choice needs", "choices need")} a default"
        <Icon name={icons.arrow_right}/>
      </button>
    } else {
      <span class="safe"><Icon name={icons.shield_check}/> "Safe to skip at any moment"</span>
    }
  </div>
}
