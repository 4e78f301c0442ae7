// The fields for what one answer needs.
import ../rules/editing
import ../rules/scene { Minimum, Option, Switch, max_amount }
import ../rules/wording
import ../rules/world { Id }
import ../state/document
import ../state/selection { set_need }
import ./number_field { NumberField }

// `title` tells this answer's fields from the others', as in "Answer 1".
pub view NeedFields(option: Option, title: Str) {
  live subject = option.need?.subject()

  fn change_subject(id: Id?) {
    thing = document.scene.thing(id else return set_need(option.id, none)) else return
    set_need(option.id, editing.need_on(thing, option.need))
  }

  <div class="need">
    <select aria-label="{title} needs" value={@subject} on.change={change_subject(value)}>
      <option value="">"Needs nothing"</option>
      for thing in document.scene.props() {
        <option value={thing.id}>"Needs {wording.name(thing)}"</option>
      }
    </select>
    match option.need {
      some(:switch(switch)) => {
        kind = document.scene.thing(switch.thing)?.kind else return
        <select
          aria-label="{title} needs it"
          value={if switch.is_on { "on" } else { "off" }}
          on.change={set_need(option.id, :switch(Switch { ..switch, is_on: value == "on" }))}
        >
          <option value="on">{wording.switch_state(kind, true)}</option>
          <option value="off">{wording.switch_state(kind, false)}</option>
        </select>
      }
      some(:at_least(minimum)) => {
        <span aria-hidden="true">"≥"</span>
        <NumberField
          aria-label="{title} needs at least"
          units={minimum.amount}
          on.set={set_need(
            option.id,
            :at_least(Minimum { ..minimum, amount: value.clamp(1, max_amount) }),
            field: "need {option.id}",
          )}
        />
      }
      none => {}
    }
  </div>
}
