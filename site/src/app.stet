import browser
import site
import widgets/dialog
import widgets/toasts
import widgets/tooltips
import ./rules/saved { Library }
import ./state/commands
import ./state/selection
import ./views/cast { Cast }
import ./views/clip_inspector { ClipInspector }
import ./views/top_bar { TopBar }
import ./views/help { Help }
import ./views/skip_report { SkipReport }
import ./views/stage { Stage }
import ./views/thing_inspector { ThingInspector }
import ./views/timeline { Timeline }
import ./views/transport { Transport }
import ./views/unread_notice { UnreadNotice }
import ./views/unsaved_notice { UnsavedNotice }

// The built site works in any folder.
const config = site.Config { base: "./" }

// A scene is deleted only after a yes to a question that named it.
claim before Library.remove(_, _, title, _) {
  any dialog.confirm(asked) returned true { asked == "Delete “{title}”?" }
}

view Page() {
  <div
    class="editor dark"
    on.keydown={commands.press(event)}
    on.mount={commands.take_over_undo(element)}
  >
    <TopBar/>
    <UnsavedNotice/>
    <UnreadNotice/>
    <main>
      <section class="panel inspector" aria-label="Inspector">
        if selection.clip is some(clip) {
          <ClipInspector key={clip.id} clip={clip}/>
        } else if selection.thing is some(thing) {
          <ThingInspector key={thing.id} thing={thing}/>
        } else {
          <Cast/>
        }
      </section>
      <section class="theater" aria-label="Preview">
        <Stage/>
        <Transport/>
      </section>
      <Timeline/>
      <div class="panel findings"><SkipReport/></div>
    </main>
    if commands.shows_help { <Help/> }
    <dialog.ConfirmDialog/>
    <toasts.ToastList/>
    <tooltips.Tooltips/>
  </div>
}
