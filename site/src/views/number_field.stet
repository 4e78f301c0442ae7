import browser
import ../state/history

// A field whose number takes effect as it's typed. If it waited for the focus to leave, the tracks
// would shift under the very click that took the focus away.
// `units` counts in steps of the last decimal place, so with one place, 15 shows as 1.5. It's none
// for a blank.
pub view NumberField(units: Int?, places: Size = 0, on.set: Int, on.clear, ...input) {
  // What's been typed stays until the edit is over, even if the number had to be brought into
  // range.
  var typed: Text? = none
  var before_typing: Int? = none
  var field: HTMLInputElement? = none
  live per_one = F64(10.pow(places))
  live shown: Text = if units is some(it) { (F64(it) / @per_one).to_fixed(places) } else { "" }

  task follow_undo {
    restart on history.undos_and_redos

    finish()
  }

  // The browser gives "" for text that isn't a number, just as it does for a blank.
  fn has_slip() -> Bool { @field?.validity.bad_input == true }

  fn take_in(text: Str) {
    if @typed is none { @before_typing = units }
    @typed = text
    if has_slip() {
      // The field may have been blank only on the way to this.
      if units is none and @before_typing is some(number) { on.set(number) }
      return
    }

    if text.is_empty() { return on.clear() }
    number = text.to_float() else return
    on.set((number * @per_one).round().to_int_clamped(0, 1_000_000))
  }

  // A slip has to be wiped by hand, since it passes for the blank that may be due.
  fn finish() {
    @typed = none
    if has_slip() and @field is some(input) { input.value = "" }
  }

  <input
    type="number"
    min="0"
    step={1.0 / @per_one}
    value={@typed else @shown}
    on.input={take_in(value)}
    on.change={finish()}
    on.blur={finish()}
    on.mount={@field = element}
    ...
  />
}
