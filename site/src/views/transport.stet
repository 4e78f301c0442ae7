// The buttons under the stage.
import icons { Icon }
import ../rules/staging { ms_per_tick }
import ../rules/wording { seconds }
import ../state/preview

pub view Transport() {
  <div class="transport">
    <button
      class="ghost icon"
      aria-label="Back to the start"
      data-tip="Back to the start"
      on.click={preview.seek(0)}
    >
      <Icon name={icons.rotate_ccw}/>
    </button>
    <button class="play" on.click={preview.play_or_pause()}>
      if preview.is_playing {
        <Icon name={icons.pause}/> "Pause"
      } else {
        <Icon name={icons.play}/> "Watch"
      }
    </button>
    <span class="clock">
      <b>{seconds(preview.playhead.ms / ms_per_tick)}</b>
      " / {seconds(preview.length_ms / ms_per_tick)}"
    </span>
    if preview.is_skipping {
      <button on.click={preview.take_back_skip()}>
        <Icon name={icons.undo_2}/> "Take back skip"
      </button>
    } else {
      <button class="primary" disabled={not preview.can_skip} on.click={preview.skip()}>
        <Icon name={icons.skip_forward}/> "Skip now"
      </button>
    }
  </div>
}
