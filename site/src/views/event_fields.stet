// The fields for each kind of clip, apart from a choice.
import ../rules/editing
import ../rules/scene { Clip, Hold, Line, Override, Switch, Thing, Transfer, Walk, max_amount }
import ../rules/wording
import ../rules/world { Id, Spot, columns, rows }
import ../state/document
import ../state/selection { set_event }
import ./number_field { NumberField }

view ThingOptions(things: List<Thing>) {
  for thing in things { <option value={thing.id}>{wording.name(thing)}</option> }
}

pub view WalkFields(walk: Walk) {
  <label>
    "Who"
    <select value={walk.character} on.change={set_event(:walk(Walk { ..walk, character: value }))}>
      <ThingOptions things={document.scene.things_of(:character)}/>
    </select>
  </label>
  <SpotFields spot={walk.to} on.pick={set_event(:walk(Walk { ..walk, to: value }))}/>
}

pub view SpotFields(spot: Spot, has_row: Bool = true, on.pick: Spot) {
  <div class="pair">
    <label>
      "Column"
      <select value={spot.column} on.change={on.pick(Spot { ..spot, column: value })}>
        for column in 0..columns {
          <option value={column}>{wording.column_name(column)}</option>
        }
      </select>
    </label>
    if has_row {
      <label>
        "Row"
        <select value={spot.row} on.change={on.pick(Spot { ..spot, row: value })}>
          for row in 0..rows { <option value={row}>"{row + 1}"</option> }
        </select>
      </label>
    }
  </div>
}

pub view LineFields(line: Line) {
  <label>
    "Speaker"
    <select value={line.speaker} on.change={set_event(:line(Line { ..line, speaker: value }))}>
      <ThingOptions things={document.scene.things_of(:character)}/>
      <option value="">"Narrator"</option>
    </select>
  </label>
  <label>
    "Says"
    <textarea
      id="words"
      rows="3"
      value={line.text}
      on.input={set_event(:line(Line { ..line, text: value }), field: "text")}
    ></textarea>
  </label>
}

pub view LastingFields(clip: Clip) {
  subject = document.scene.thing(clip.subject() else return) else return

  <label>
    "What"
    <select value={subject.id} on.change={change_subject(clip, value)}>
      <ThingOptions things={document.scene.props()}/>
    </select>
  </label>
  <div class="pair">
    if clip.event is :switch(switch) {
      <Direction
        is_on={switch.is_on}
        on_label={wording.switch_verb(subject.kind, true)}
        off_label={wording.switch_verb(subject.kind, false)}
        on.pick={set_event(:switch(Switch { ..switch, is_on: value }))}
      />
    }
    if clip.event is :transfer(transfer) { <TransferFields transfer={transfer}/> }
  </div>
  <p class="muted">
    "This outlasts the scene, so a skip before it has to apply it."
    if clip.event is :transfer(transfer) and not transfer.is_gift {
      " A player who has too few is left with none."
    }
  </p>
}

fn change_subject(clip: Clip, id: Id) {
  set_event(editing.with_subject(clip.event, document.scene.thing(id) else return))
}

view TransferFields(transfer: Transfer) {
  <Direction
    is_on={transfer.is_gift}
    on_label="Give"
    off_label="Take"
    on.pick={set_event(:transfer(Transfer { ..transfer, is_gift: value }))}
  />
  <NumberField
    aria-label="How many"
    units={transfer.amount}
    on.set={set_event(
      :transfer(Transfer { ..transfer, amount: value.clamp(1, max_amount) }),
      field: "amount",
    )}
  />
}

view Direction(is_on: Bool, on_label: Str, off_label: Str, on.pick: Bool) {
  <div class="segmented" role="group" aria-label="Change">
    <button aria-pressed={is_on} on.click={on.pick(true)}>{on_label}</button>
    <button aria-pressed={not is_on} on.click={on.pick(false)}>{off_label}</button>
  </div>
}

pub view HoldFields(hold: Hold) {
  <label>
    "Effect"
    <select
      value={hold.override}
      on.change={set_event(:hold(Hold { ..hold, override: value, focus: none }))}
    >
      for override in Override.all { <option value={override.name}>{override.label}</option> }
    </select>
  </label>
  if hold.override == :camera {
    <label>
      "Looks at"
      <select value={hold.focus} on.change={set_event(:hold(Hold { ..hold, focus: value }))}>
        <option value="">"The middle of the stage"</option>
        <ThingOptions things={document.scene.things.filter(thing => thing.kind.is_on_stage())}/>
      </select>
    </label>
  }
  <label>
    <input
      type="checkbox"
      checked={hold.lasts_to_end}
      on.change={set_event(:hold(Hold { ..hold, lasts_to_end: checked }))}
    />
    "Until the scene ends"
  </label>
  <p class="muted">"This is undone when it ends, or as soon as the player skips."</p>
}
