import widgets/tooltips
import ./views/skip_report { SkipReport }
import ./views/stage { Stage }
import ./views/timeline { Timeline }
import ./views/transport { Transport }

view Page() {
  <div class="editor dark">
    <main>
      <section class="theater" aria-label="Preview">
        <Stage/>
        <Transport/>
      </section>
      <Timeline/>
      <div class="panel findings"><SkipReport/></div>
    </main>
    <tooltips.Tooltips/>
  </div>
}
