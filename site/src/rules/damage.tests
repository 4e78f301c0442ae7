// Saved text as the page's first version wrote it, and ways for a scene in it to be damaged.
import json
import ./scene { Scene }
import ./toll_scenes { toll_scene }

pub type Damage = out_of_range | flawed | no_title | not_a_scene | lost_quote | cut_short

pub fn sound(title: Str) -> Text { json.encode(Scene { ..toll_scene(), title }) }

pub fn damaged(title: Str, damage: Damage = :out_of_range) -> Text {
  text = sound(title)
  match damage {
    :out_of_range => text.replace(`"start":10`, `"start":-1`)
    :flawed => text.replace(`"only_after":21`, `"only_after":999`)
    :no_title => text.replace(`"title":`, `"tile":`)
    :not_a_scene => json.quote(title)
    :lost_quote => text.replace(`"Hero"`, `"Hero`)
    :cut_short => text[..text.size - 40]
  }
}

pub fn saved_text(scenes: [Text], open: Int) -> Text {
  "\{\"scenes\":[{scenes.join(",")}],\"open\":{open}}"
}
