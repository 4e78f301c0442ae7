// The timeline: a ruler, the tracks of the branch that's showing, and the checks of every branch.
import browser
import icons
import page
import ../rules/script { ticks_per_second }
import ../rules/tracks { ruler_step, span }
import ../rules/wording
import ../state/document
import ../state/preview
import ./checks { Strips, Tally }
import ./icon_button { IconButton }
import ./lanes { Tracks }

const max_zoom = 32

// Narrower than this, the clips couldn't be read, so the timeline scrolls instead.
const least_width = 640.0

var zoom = 1
var room = 800.0

pub view Timeline() {
  live ticks = span(document.scene)
  live width = max(@room, least_width) * F64(@zoom)
  live scale = @width / F64(@ticks)
  live playhead_x = preview.playhead.exact_ticks() * @scale

  task measure {
    loop {
      await next_draw()
      if page.rect("#timeline") is some(box) and page.rect("#timeline-corner") is some(corner) {
        @room = (box.width - corner.width).floor() - 1.0
      }

      await Window.wait_for(["resize"])
    }
  }

  task keep_playhead_in_view {
    restart on preview.playhead.ms, @zoom

    await next_draw()
    scroller = browser.document.element("div#timeline")
    if not (0.0 <= @playhead_x - scroller.scroll_left <= @room) {
      scroller.scroll_left = @playhead_x - @room / 4.0
    }
  }

  <section class="panel timeline" aria-label="Timeline">
    <Tally/>
    <div id="timeline" class="scroller">
      <div class="sheet" style.--width="{@width}px">
        <Ruler ticks={@ticks} scale={@scale}/>
        <Strips scale={@scale}/>
        // The key ends a drag if a different scene comes onto the page.
        <Tracks key={document.open_id} scale={@scale}/>
        <div class="playhead" style.translate="{@playhead_x}px"></div>
      </div>
    </div>
  </section>
}

view Ruler(ticks: Int, scale: F64) {
  step = ruler_step(scale)

  <div class="timeline-row">
    <div id="timeline-corner" class="row-head">
      <h3>"Branches"</h3>
      <IconButton
        class="small"
        label="Zoom out"
        icon={icons.zoom_out}
        disabled={@zoom == 1}
        on.click={@zoom /= 2}
      />
      <IconButton
        class="small"
        label="Zoom in"
        icon={icons.zoom_in}
        disabled={@zoom == max_zoom}
        on.click={@zoom *= 2}
      />
    </div>
    <div class="ruler">
      for n in 0..(ticks - step / 2).ceil_div(step) {
        <span aria-hidden="true" style.left="{F64(n * step) * scale}px">
          "{n * step / ticks_per_second}s"
        </span>
      }
      <input
        type="range"
        aria-label="Playhead"
        aria-valuetext={wording.seconds(preview.playhead.tick())}
        min="0"
        max={ticks}
        value={preview.playhead.tick()}
        on.input={preview.seek(value)}
      />
    </div>
  </div>
}
