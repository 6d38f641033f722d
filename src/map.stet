// Draws the village from above, with each stretch of pipe in the color of the water inside it.
import extra/tui { Frame, Style }
import ./grid { Direction, Place }
import ./look
import ./mains { Junction }
import ./street { Diameter, Street }
import ./village { Village }

// The cells from one junction to the next.
const columns_apart = 10
const rows_apart = 4

// A junction's labels are to its left, and are at most this wide.
const label_columns = 7

// The tank reaches this far from its junction.
const tank_columns = 2
const tank_rows = 1

table pipe_mark(diameter: Diameter, is_across: Bool) -> Str {
  :mm25 or :mm40 or :mm50    | true  => "─"
  :mm25 or :mm40 or :mm50    | false => "│"
  :mm75 or :mm100            | true  => "━"
  :mm75 or :mm100            | false => "┃"
  :mm150 or :mm200 or :mm300 | true  => "■"
  :mm150 or :mm200 or :mm300 | false => "█"
}

table arrow(direction: Direction) -> Str {
  :up    => "▲"
  :down  => "▼"
  :left  => "◀"
  :right => "▶"
}

pub fn draw(edit frame: Frame, village: Village, cursor: Junction) {
  places = [village.place_of(:tank)] + village.streets.map(street => street.place)
  focus = village.place_of(cursor)
  origin = (
    scroll(
      frame.columns,
      places.map(place => place.east * columns_apart),
      focus.east * columns_apart,
      label_columns,
      tank_columns,
    ),
    scroll(
      frame.rows,
      places.map(place => place.south * rows_apart),
      focus.south * rows_apart,
      2,
      1,
    ),
  )

  for at, street in village.streets {
    (column, row) =
      (origin.0 + street.place.east * columns_apart, origin.1 + street.place.south * rows_apart)
    is_in_sight = -columns_apart < column < frame.columns + columns_apart
      and -rows_apart < row < frame.rows + rows_apart
    if not is_in_sight { continue }
    draw_pipe(edit frame, village, at, column, row)
    draw_end(edit frame, village.streets[at], cursor == :end_of(at), column, row)
  }

  draw_tank(edit frame, village, cursor is :tank, origin.0, origin.1)
}

// Returns where position 0 goes along one side of the screen. It centers the junctions if they fit
// with their margins, and otherwise follows the cursor as far as the village goes.
fn scroll(size: Size, positions: [Int], cursor: Int, margin_before: Int, margin_after: Int) -> Int {
  first = (positions.min() else cursor) - margin_before
  end = (positions.max() else cursor) + margin_after + 1
  if end - first <= size { return (size - (end - first)) / 2 - first }
  -(cursor - size / 2).clamp(first, end - size)
}

// Draws a pipe backward from its far end, which is at this column and row.
fn draw_pipe(edit frame: Frame, village: Village, at: Size, column: Int, row: Int) {
  (pipe, street) = (village.mains.pipes[at], village.streets[at])
  start = village.place_of(pipe.feeder)
  direction = Direction.all.first_where(way => start.next(way) == street.place)
    else panic("a pipe joins neighbors")
  is_across = direction.south == 0
  (apart, in_tank) = if is_across { (columns_apart, tank_columns) } else { (rows_apart, tank_rows) }
  cells = apart - 1 - if pipe.feeder is :tank { in_tank } else { 0 }

  // The arrow rides on one liter from end to end, so it moves just as fast as the water does.
  arrow_at = if pipe.water.liters == 0 {
    -1
  } else {
    cells - 1 - pipe.passed % pipe.water.liters * cells / pipe.water.liters
  }

  for cell, pumped_at in pipe.water.samples(cells) {
    mark = if cell == arrow_at {
      arrow(direction)
    } else {
      pipe_mark(street.plan.diameter, is_across)
    }

    frame.put(
      column - direction.east * (cell + 1),
      row - direction.south * (cell + 1),
      mark,
      look.age_style(village.now - pumped_at),
    )
  }
}

// Draws a street's taps, with its name above and the age of their water below.
fn draw_end(edit frame: Frame, street: Street, is_selected: Bool, column: Int, row: Int) {
  style = if street.record.tap_age is some(age) { look.age_style(age) } else { look.muted }
  mark = if street.record.is_flagged() {
    "!"
  } else if street.plan.daily_liters() > 0 {
    "●"
  } else {
    "○"
  }

  frame.put(column, row, mark, Style { ..style, bold: true, reverse: street.record.is_flagged() })
  put_label(edit frame, column, row - 1, street.name.cut(' ').0, name_style(is_selected))
  if street.hydrant is not :shut {
    put_label(edit frame, column, row + 1, "≈OPEN≈", look.strong)
  } else if street.record.tap_age is some(age) {
    // A part of an age would read as another.
    text = look.days(age)
    if text.size <= min(column, room_left_of(street.place)) and column <= frame.columns {
      put_label(edit frame, column, row + 1, text, style)
    }
  }
}

// Returns the columns that are clear of the tank, and of any pipe or label at the next junction.
fn room_left_of(place: Place) -> Int {
  columns_apart - 1 - if place == Place { east: 1, south: 0 } { tank_columns } else { 0 }
}

fn name_style(is_selected: Bool) -> Style {
  if is_selected { Style { bold: true, reverse: true } } else { look.muted }
}

fn put_label(edit frame: Frame, column: Int, row: Int, text: Str, style: Style) {
  frame.put(column - text.char_count(), row, text, style)
}

// Draws the tank from the side. Its oldest water is at the bottom, by the outlet.
fn draw_tank(edit frame: Frame, village: Village, is_selected: Bool, column: Int, row: Int) {
  tank = village.tank
  height = 2 * tank_rows + 1
  level = if tank.water.liters == 0 {
    0
  } else {
    (tank.water.liters * 8 * height).ceil_div(tank.capacity)
  }

  layers = tank.water.samples(level.ceil_div(8))
  for layer in 0..height {
    frame.put(column - tank_columns, row + tank_rows - layer, "▕   ▏", Style {})
    pumped_at = layers.get(layer) else continue
    fill = look.eighths[min(level - 8 * layer, 8)].repeat(3)
    frame.put(column - 1, row + tank_rows - layer, fill, look.age_style(village.now - pumped_at))
  }

  put_label(edit frame, column, row - tank_rows - 1, "Tank", name_style(is_selected))
}
