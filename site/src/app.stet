import widgets/toasts
import widgets/tooltips
import ./state/selection
import ./views/cast { Cast }
import ./views/clip_inspector { ClipInspector }
import ./views/top_bar { TopBar }
import ./views/skip_report { SkipReport }
import ./views/stage { Stage }
import ./views/thing_inspector { ThingInspector }
import ./views/timeline { Timeline }
import ./views/transport { Transport }

view Page() {
  <div class="editor dark">
    <TopBar/>
    <main>
      <section class="panel inspector" aria-label="Inspector">
        if selection.clip is some(clip) {
          <ClipInspector key={clip.id} clip={clip}/>
        } else if selection.thing is some(thing) {
          <ThingInspector key={thing.id} thing={thing}/>
        } else {
          <Cast/>
        }
      </section>
      <section class="theater" aria-label="Preview">
        <Stage/>
        <Transport/>
      </section>
      <Timeline/>
      <div class="panel findings"><SkipReport/></div>
    </main>
    <toasts.ToastList/>
    <tooltips.Tooltips/>
  </div>
}
