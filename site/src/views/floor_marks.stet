// The marks on the stage's floor, on which a click places whatever is selected.
import ../rules/wording { column_name, spot_name }
import ../rules/world { Spot, columns, rows }
import ../state/selection
import ./scenery { x_of, y_of }

pub view FloorMarks(chosen: Spot) {
  // A door is always in the back wall.
  depth = if selection.thing?.kind == some(:door) { 1 } else { rows }

  // The inspector's Column and Row do the same for a keyboard or a screen reader.
  <g class="marks" aria-hidden="true">
    for row in 0..depth {
      <text x="12" y={y_of(F64(row)) + 4.0}>"{row + 1}"</text>
      for column in 0..columns { <Mark spot={Spot { column, row }} chosen={chosen}/> }
    }
    for column in 0..columns {
      <text x={x_of(F64(column))} y={y_of(F64(depth)) - 2.0}>{column_name(column)}</text>
    }
  </g>
}

view Mark(spot: Spot, chosen: Spot) {
  <g
    class="mark"
    role="presentation"
    class.chosen={spot == chosen}
    data-spot={spot_name(spot)}
    transform="translate({x_of(F64(spot.column))} {y_of(F64(spot.row))})"
    on.click={selection.place(spot)}
  >
    <rect x="-27" y="-14" width="54" height="28"/>
    <ellipse rx="17" ry="7"/>
    if spot == chosen and selection.clip is not none {
      <path d="M0 0c-12-16-11-28 0-28s12 12 0 28z"/>
    }
  </g>
}
