// Lays out rows of cells as lines of text.

// Puts the first column on the left and the others on the right, each as wide as its widest cell.
// They're two spaces apart, or one if that would make a line wider than `room`.
pub fn line_up(rows: [List<Text>], room: Size) -> List<Text> {
  widths = List.filled_by(rows[0].size, column => rows.map(row => row[column].size).max() else 0)
  gap = if widths.sum() + 2 * (widths.size - 1) <= room { 2 } else { 1 }
  rows.map(row => {
    var text = row[0].pad_end(widths[0])
    for column in 1..row.size { text.add(row[column].pad_start(widths[column] + gap)) }
    text
  })
}
