// The timeline's tracks, and the clips on them.
import icons { Icon }
import ../rules/scene { Clip, Scene }
import ../rules/staging { clips_on, ms_per_tick }
import ../rules/tracks { Bar, Track, bars, track_of, tracks_of }
import ../rules/wording
import ../state/document
import ../state/preview
import ../state/selection
import ./add_clip { AddClip }
import ./figure { ThingIcon, color_of }

const lane_height = 25

pub view Tracks(scale: F64) {
  live clips = clips_on(document.scene, document.script.cues, preview.picks)

  for track in tracks_of(document.scene) key track {
    <TrackRow track={track} clips={@clips.filter(clip => track_of(clip) == track)} scale={scale}/>
  }
}

fn name_of(scene: Scene, track: Track) -> Text {
  match track {
    :walks(id) => wording.name_of(scene, id)
    :dialogue => "Dialogue"
    :choices => "Choices"
    :lasting => "Lasting"
    :temporary => "Temporary"
  }
}

fn color_for(scene: Scene, track: Track) -> Literal {
  match track {
    :walks(id) => color_of(scene.thing(id)?.tint else :teal)
    :dialogue => "#8fb4e8"
    :choices => "#c4a3ff"
    :lasting => "#ffd479"
    :temporary => "#9aa6bd"
  }
}

view TrackRow(track: Track, clips: List<Clip>, scale: F64) {
  live placed = bars(document.scene, clips, scale, preview.length_ms / ms_per_tick)
  live lanes = (@placed.map(bar => bar.lane).max() else 0) + 1
  live name = name_of(document.scene, track)

  <div
    class="timeline-row"
    role="group"
    aria-label="{@name} track"
    style.--tone={color_for(document.scene, track)}
  >
    <div class="row-head">
      <TrackIcon track={track}/>
      <span class="name">{@name}</span>
      <AddClip track={track}/>
    </div>
    <div class="lanes" style.height="{@lanes * lane_height + 3}px">
      for bar in @placed key bar.clip.id { <ClipBar bar={bar}/> }
    </div>
  </div>
}

view TrackIcon(track: Track) {
  <span class="track-icon">
    match track {
      :walks(id) => if document.scene.thing(id) is some(character) {
        <ThingIcon thing={character}/>
      }
      :dialogue => <Icon name={icons.message_square}/>
      :choices => <Icon name={icons.split}/>
      :lasting => <Icon name={icons.key_round}/>
      :temporary => <Icon name={icons.video}/>
    }
  </span>
}

view ClipBar(bar: Bar) {
  live needs_default = document.audit.missing.has(bar.clip.id)

  <button
    class="plain clip"
    class.instant={not (bar.clip.has_length() or bar.clip.event is :hold(_))}
    class.on-branch={bar.clip.only_after is not none}
    class.needs-default={@needs_default}
    aria-label="{bar.label}, at {wording.seconds(bar.clip.start)}{if @needs_default { ", needs a default" } else { "" }}"
    aria-pressed={selection.id == bar.clip.id}
    on.click={selection.select_clip(bar.clip.id)}
    style.left="{bar.left}px"
    style.width="{bar.width}px"
    style.top="{bar.lane * lane_height + 3}px"
  >
    if @needs_default { <Icon name={icons.triangle_alert}/> }
    if bar.clip.only_after is not none { <Icon name={icons.corner_down_right}/> }
    <span>
      if bar.clip.event is :walk(walk) { "To {wording.spot_name(walk.to)}" } else { {bar.label} }
    </span>
  </button>
}
