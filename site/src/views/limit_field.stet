import ../rules/editing
import ../rules/scene { Thing }
import ../state/history
import ../state/selection { set_thing }
import ./number_field { NumberField }

// The field for a supply's limit, which is the only number that may be left blank.
// - A number sets the limit, and a blank removes it.
// - A slip, such as "15e", isn't a blank, so the limit stays at the last number that was typed.
// - If the field was erased on the way to a slip, the limit goes back to what it was before.
// - Each entry is a step of its own, so that Undo brings back a limit that was only just set.
pub view LimitField(supply: Thing) {
  fn set_limit(wanted: Int) {
    set_thing(editing.with_limit(supply, wanted), field: "limit")
  }

  fn remove_limit() { set_thing(Thing { ..supply, limit: none }, field: "limit") }

  fn restore_if_erased(before_entry: Int?) {
    if supply.limit is none and before_entry is some(limit) { set_limit(limit) }
  }

  <NumberField
    placeholder="None"
    units={supply.limit}
    on.set={set_limit(value)}
    on.blank={remove_limit()}
    on.slip={restore_if_erased(value)}
    on.finish={history.end_typing()}
  />
}
