// For tests that try every cell of the map, row by row.
pub fn all_cells() -> List<Cell> {
  List.filled_by(48 * 19, at => Cell { column: at % 48, row: at / 48 })
}
