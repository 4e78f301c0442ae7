// The buttons under the stage.
import icons { Icon }
import ../rules/wording { seconds }
import ../state/preview
import ./icon_button { IconButton }

pub view Transport() {
  <div class="transport">
    <IconButton label="Back to the start" icon={icons.rotate_ccw} on.click={preview.seek(0)}/>
    <IconButton
      class="wide-only"
      label="Previous boundary"
      icon={icons.chevron_left}
      on.click={preview.step_back()}
    />
    <button class="play" on.click={preview.play_or_pause()}>
      if preview.is_playing {
        <Icon name={icons.pause}/> "Pause"
      } else {
        <Icon name={icons.play}/> "Watch"
      }
    </button>
    <IconButton
      class="wide-only"
      label="Next boundary"
      icon={icons.chevron_right}
      on.click={preview.step_forward()}
    />
    <span class="clock">
      <b>{seconds(preview.playhead.tick())}</b>
      " / {seconds(preview.length)}"
    </span>
    if preview.is_skipping {
      <button on.click={preview.take_back_skip()}>
        <Icon name={icons.undo_2}/> "Take back skip"
      </button>
    } else {
      <button class="primary" disabled={not preview.can_skip} on.click={preview.skip()}>
        <Icon name={icons.skip_forward}/> "Skip now"
      </button>
    }
  </div>
}
