import ../state/document

// A field whose number takes effect as it's typed. If it waited for the focus to leave, the tracks
// would shift under the very click that took the focus away.
// `units` counts in steps of the last decimal place, so with one place, 15 shows as 1.5. It's none
// for a blank.
pub view NumberField(units: Int?, places: Size = 0, on.set: Int, on.clear, ...input) {
  // What's been typed stays until the edit is over, even if the number had to be brought into
  // range.
  var typed: Text? = none
  live per_one = F64(10.pow(places))
  live shown: Text = if units is some(it) { (F64(it) / @per_one).to_fixed(places) } else { "" }

  task follow_undo {
    restart on document.steps_taken

    @typed = none
  }

  fn take_in(text: Str) {
    @typed = text
    if text.is_empty() { return on.clear() }
    number = text.to_float() else return
    on.set((number * @per_one).round().to_int_clamped(0, 1_000_000))
  }

  <input
    type="number"
    min="0"
    step={1.0 / @per_one}
    value={@typed else @shown}
    on.input={take_in(value)}
    on.change={@typed = none}
    on.blur={@typed = none}
    ...
  />
}
