import browser
import ../state/history

// A field whose number takes effect as it's typed. If it waited for the focus to leave, the tracks
// would shift under the very click that took the focus away.
// `units` counts in steps of the last decimal place, so with one place, 15 shows as 1.5. It's none
// for a blank.
//
// An entry runs from its first key until Enter, or until the focus leaves, and then calls
// `on.finish`. Each key leaves a number, a blank or a slip, which is text such as "15e". The field
// only says which, so a blank or a slip changes nothing unless the caller handles it, as LimitField
// does. `on.slip` sends the number that the entry began with.
pub view NumberField(
  units: Int?,
  places: Size = 0,
  on.set: Int,
  on.blank,
  on.slip: Int?,
  on.finish,
  ...input,
) {
  // What's been typed stays until the entry is over, even if the number had to be brought into
  // range.
  var typed: Text? = none
  var before_entry: Int? = none
  var field: HTMLInputElement? = none
  live per_one = F64(10.pow(places))
  live shown: Text = if units is some(it) { (F64(it) / @per_one).to_fixed(places) } else { "" }

  task follow_undo {
    restart on history.undos_and_redos

    drop_typing()
  }

  // The browser gives "" for a slip, just as it does for a blank.
  fn has_slip() -> Bool { @field?.validity.bad_input == true }

  fn report(text: Str) {
    if @typed is none { @before_entry = units }
    @typed = text
    if has_slip() { return on.slip(@before_entry) }
    if text.is_empty() { return on.blank() }
    number = text.to_float() else return
    on.set((number * @per_one).round().to_int_clamped(0, 1_000_000))
  }

  fn finish() {
    drop_typing()
    on.finish()
  }

  // A slip has to be wiped by hand, since it passes for the blank that may be due.
  fn drop_typing() {
    @typed = none
    if has_slip() and @field is some(input) { input.value = "" }
  }

  <input
    type="number"
    min="0"
    step={1.0 / @per_one}
    value={@typed else @shown}
    on.input={report(value)}
    on.change={finish()}
    on.blur={finish()}
    on.mount={@field = element}
    ...
  />
}
