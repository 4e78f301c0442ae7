// The menus for switching scenes, and for getting them in and out of the page.
import icons { Icon }
import uploads
import widgets/menus
import ../rules/examples
import ../rules/scene { Scene }
import ../rules/wording
import ../state/document
import ../state/library

pub view SceneMenus() {
  <menus.Menu class="ghost">
    view label() { <Icon name={icons.film}/> "Scenes" }
    for index, title in document.titles key index {
      <menus.RadioItem checked={index == document.open_index} on.click={library.open(index)}>
        {title}
      </menus.RadioItem>
    }
    <hr/>
    <menus.MenuItem on.click={library.add(examples.blank())}>"New scene"</menus.MenuItem>
    <menus.MenuItem
      on.click={library.add(Scene {
        ..document.scene,
        title: "{wording.title(document.scene)} (copy)",
      })}
    >
      "Duplicate this scene"
    </menus.MenuItem>
    <menus.MenuItem on.click={library.delete_open_scene()}>"Delete this scene"</menus.MenuItem>
    <hr/>
    <menus.MenuItem on.click={library.add(examples.north_gate())}>
      "New from the gate example"
    </menus.MenuItem>
    <menus.MenuItem on.click={library.add(examples.vault())}>
      "New from the vault example"
    </menus.MenuItem>
  </menus.Menu>
  <uploads.FileButton
    class="ghost"
    accept=".json,application/json"
    on.files={for file in value { library.import_file(file) }}
  >
    <Icon name={icons.upload}/> "Import"
  </uploads.FileButton>
  <menus.Menu class="ghost">
    view label() { <Icon name={icons.download}/> "Export" }
    <menus.MenuItem on.click={library.download_skip_lists()}>
      "Skip lists, for your game"
    </menus.MenuItem>
    <menus.MenuItem on.click={library.download_scene()}>"Scene, to edit later"</menus.MenuItem>
  </menus.Menu>
}
