import widgets/tooltips
import ./views/stage { Stage }
import ./views/transport { Transport }

view Page() {
  <div class="editor dark">
    <main>
      <section class="theater" aria-label="Preview">
        <Stage/>
        <Transport/>
      </section>
    </main>
    <tooltips.Tooltips/>
  </div>
}
