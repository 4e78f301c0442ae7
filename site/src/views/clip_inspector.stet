// The form for the clip that's selected.
import ../rules/editing
import ../rules/scene { Clip, Event }
import ../rules/script { Tick }
import ../rules/wording
import ../state/document
import ../state/selection
import ./choice_fields { ChoiceFields }
import ./event_fields { HoldFields, LastingFields, LineFields, WalkFields }
import ./inspector_header { InspectorHeader }
import ./number_field { NumberField }

fn heading(event: Event) -> Str {
  match event {
    :walk(_) => "Move"
    :line(_) => "Line"
    :choice(_) => "Choice"
    :switch(_) | :transfer(_) => "Lasting change"
    :hold(_) => "Temporary change"
  }
}

pub view ClipInspector(clip: Clip) {
  <div class="fields">
    <InspectorHeader title={heading(clip.event)}/>
    match clip.event {
      :walk(walk) => <WalkFields walk={walk}/>
      :line(line) => <LineFields line={line}/>
      :choice(choice) => <ChoiceFields id={clip.id} choice={choice}/>
      :switch(_) | :transfer(_) => <LastingFields clip={clip}/>
      :hold(hold) => <HoldFields hold={hold}/>
    }
    <BranchField clip={clip}/>
    <div class="pair">
      <TimeField label="Starts (seconds)" time={clip.start} on.set={selection.move_to(value)}/>
      if clip.has_length() {
        <TimeField label="Lasts (seconds)" time={clip.length} on.set={selection.set_length(value)}/>
      }
    </div>
  </div>
}

view TimeField(label: Str, time: Tick, on.set: Tick) {
  <label>
    {label}
    <NumberField units={time} places={1} on.set={on.set(value)}/>
  </label>
}

view BranchField(clip: Clip) {
  <label>
    "Plays"
    <select value={clip.only_after} on.change={selection.set_branch(value)}>
      <option value="">"On every branch"</option>
      for choice in editing.possible_parents(document.scene, clip) {
        <optgroup label={wording.clip_label(document.scene, choice)}>
          for option in choice.options() {
            <option value={option.id}>
              "Only after “{wording.option_label(document.scene, option.id)}”"
            </option>
          }
        </optgroup>
      }
    </select>
  </label>
}
