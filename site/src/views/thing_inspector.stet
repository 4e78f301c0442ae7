// The form for the character, door, item or flag that's selected.
import ../rules/editing
import ../rules/scene { Emblem, Look, Thing, Tint }
import ../rules/wording
import ../state/selection { set_thing }
import ./event_fields { SpotFields }
import ./figure { ThingIcon }
import ./inspector_header { InspectorHeader }
import ./limit_field { LimitField }
import ./number_field { NumberField }

pub view ThingInspector(thing: Thing) {
  <div class="fields">
    <InspectorHeader title={thing.kind.label}/>
    <label>
      "Name"
      <input
        id="words"
        value={thing.name}
        on.input={set_thing(Thing { ..thing, name: value }, field: "name")}
      />
    </label>
    if thing.kind == :character {
      <Variations
        label="Look"
        things={Look.all.map(look => (Text(look.name), Thing { ..thing, look }))}
        current={thing}
      />
      <Variations
        label="Color"
        things={Tint.all.map(tint => (Text(tint.name), Thing { ..thing, tint }))}
        current={thing}
      />
    }
    if thing.kind is :key_item | :supply {
      <Variations
        label="Icon"
        things={Emblem.all.map(emblem => (Text(emblem.name), Thing { ..thing, emblem }))}
        current={thing}
      />
    }
    <h3>"As the scene starts"</h3>
    if thing.kind.is_on_stage() {
      <SpotFields
        spot={thing.spot}
        has_row={thing.kind == :character}
        on.pick={selection.place(value)}
      />
    }
    if thing.kind.is_switch() {
      <label>
        <input
          type="checkbox"
          checked={thing.is_on}
          on.change={set_thing(Thing { ..thing, is_on: checked })}
        />
        "Already {wording.switch_state(thing.kind, true)}"
      </label>
    }
    if thing.kind == :supply { <SupplyFields supply={thing}/> }
    if thing.kind == :key_item {
      <p class="muted">"A key item is one of a kind, so it's never held twice."</p>
    }
  </div>
}

view SupplyFields(supply: Thing) {
  <div class="pair">
    <label>
      "The player has"
      <NumberField
        units={supply.stock}
        on.set={set_thing(editing.with_stock(supply, value), field: "stock")}
      />
    </label>
    <label>
      "Limit"
      <LimitField supply={supply}/>
    </label>
  </div>
  <p class="muted">"A gift fills it up to its limit, and the rest is lost."</p>
}

// A row of pictures of the thing as it could be, to pick from.
view Variations(label: Str, things: List<(Text, Thing)>, current: Thing) {
  <div class="variations" role="group" aria-label={label}>
    for (name, thing) in things key name {
      <button
        class="plain"
        aria-label="{label}: {name}"
        aria-pressed={thing == current}
        on.click={set_thing(thing)}
      >
        <ThingIcon thing={thing}/>
      </button>
    }
  </div>
}
