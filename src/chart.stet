// Draws the side view: ground and roofs in blocks, and the rope and the band of cabin floors in
// braille dots, which are two across and four down in each cell.
import extra/tui { Frame, Style }
import ./columns { Column, sweep }
import ./line { Line }
import ./units { Distance, Levels, Stretch }
import ./viewport { Viewport }
import ./wording { look, muted }

// The columns to the left of the picture, for its labels.
pub const gutter = 7

pub const min_rows = 4

const ground_style = Style { color: :numbered(94) }
pub const roof_style = Style { color: :numbered(174) }
pub const pole_style = Style { color: :numbered(210), bold: true }
const band_style = Style { color: :cyan }
const gap_style = Style { color: :magenta, dim: true }

const eighth_blocks: [Str; 9] = [" ", "▁", "▂", "▃", "▄", "▅", "▆", "▇", "█"]

// Maps elevations to rows, which are counted up from the bottom. Each row is `step` tall, and the
// middle of the lowest is at `base`.
type Ruler { base: Int, step: Int, rows: Int }

// Returns the finest round step at which all of `levels` fits.
fn Ruler.fitting(levels: Levels, rows: Int) -> Ruler {
  require rows >= min_rows

  var power = 100
  loop {
    for factor in [10, 15, 20, 25, 30, 40, 50, 60, 80] {
      step = factor * power
      ruler = Ruler { base: levels.low.floor_div(step) * step, step, rows }
      if step % 1000 == 0 and ruler.row(levels.high) < rows - 1 { return ruler }
    }

    power *= 10
  }
}

// Returns how many whole `parts` of a row lie between the bottom of the picture and this level.
fn Ruler.height(self, level: Int, parts: Int) -> Int {
  ((level - @base + @step / 2) * parts).floor_div(@step)
}

fn Ruler.row(self, level: Int) -> Int { @height(level, 1) }

fn Ruler.put(self, edit frame: Frame, column: Int, row: Int, text: Str, style: Style) {
  frame.put(gutter + column, @rows - 1 - row, text, style)
}

// Fills the frame. Later layers cover earlier ones.
pub fn draw(edit frame: Frame, line: Line, view: Viewport, columns: [Column], cursor: Distance) {
  ruler = Ruler.fitting(levels_in(line, columns), frame.rows)
  draw_elevations(edit frame, ruler)
  for index, column in columns {
    if index == view.column_of(cursor) {
      for row in 0..ruler.rows { ruler.put(edit frame, index, row, "┊", Style {}) }
    } else if not column.assessment.is_surveyed {
      for row in 0..ruler.rows { ruler.put(edit frame, index, row, "\u{2571}", gap_style) }
    }

    draw_city(edit frame, ruler, index, column)
  }

  draw_pylons(edit frame, ruler, line, view, columns)
  for index, column in columns {
    draw_band(edit frame, ruler, line, index, column)
    draw_roof_tops(edit frame, ruler, index, column)
  }

  draw_labels(edit frame, ruler, line, view, columns)
}

// Returns the elevations of all that's drawn in a run of columns.
fn levels_in(line: Line, columns: [Column]) -> Levels {
  extent = columns[0].cell.joined(columns[columns.size - 1].cell)
  swept = sweep(line, extent) else panic("the view is between the stations")
  var levels = swept.floors.joined(swept.rope)
  for column in columns {
    levels = levels.joined(column.ground)
    for top in [column.block_top, column.pole_top] {
      levels = levels.joined(top.map(level => Levels.between(level, level)))
    }
  }

  levels
}

fn draw_elevations(edit frame: Frame, ruler: Ruler) {
  for row in 0..ruler.rows {
    level = ruler.base + row * ruler.step
    tick = "{level / 1000}m┤"
    label = if level / ruler.step % 2 == 0 and tick.char_count() <= gutter { tick } else { "│" }
    ruler.put(edit frame, -label.char_count(), row, label, muted)
  }
}

// The ground and the blocks are drawn to an eighth of a row.
fn draw_city(edit frame: Frame, ruler: Ruler, index: Int, column: Column) {
  ground = column.ground.map(levels => ruler.height(levels.high, 8))
  roof = column.block_top.map(top => ruler.height(top, 8))
  for row in 0..ruler.rows {
    ground_fill = ((ground else 0) - 8 * row).clamp(0, 8)
    roof_fill = ((roof else 0) - 8 * row).clamp(0, 8)
    if roof_fill > ground_fill {
      if roof_fill == 8 and ground_fill > 0 {
        style = Style { ..ground_style, background: roof_style.color }
        ruler.put(edit frame, index, row, eighth_blocks[ground_fill], style)
      } else {
        ruler.put(edit frame, index, row, eighth_blocks[roof_fill], roof_style)
      }
    } else if ground_fill > 0 {
      ruler.put(edit frame, index, row, eighth_blocks[ground_fill], ground_style)
    } else if column.pole_top is some(top) and row < ruler.row(top) {
      ruler.put(edit frame, index, row, "┃", pole_style)
    }
  }
}

// These go over the band, since a roof that reaches the band is the last thing to hide.
fn draw_roof_tops(edit frame: Frame, ruler: Ruler, index: Int, column: Column) {
  does_strike = column.assessment.verdict is :strikes
  style = if does_strike { look(:strikes).style } else { pole_style }
  if column.block_top is some(top) and does_strike {
    height = ruler.height(top, 8)
    ruler.put(edit frame, index, height / 8, eighth_blocks[height % 8 + 1], style)
  }

  top = column.pole_top else return
  if column.block_top is some(block) and block >= top { return }
  is_tall = ruler.height(top, 2) % 2 == 1
  ruler.put(edit frame, index, ruler.row(top), if is_tall { "┃" } else { "╻" }, style)
}

fn draw_pylons(edit frame: Frame, ruler: Ruler, line: Line, view: Viewport, columns: [Column]) {
  for number, pylon in line.pylons {
    index = view.column_of(pylon.at)
    column = columns.get(index) else continue
    style = if line.is_lifted(number) { wording.uplift_style } else { Style {} }
    foot = if column.ground is some(levels) { ruler.row(levels.high) + 1 } else { 0 }
    for row in foot..=ruler.row(pylon.rope) { ruler.put(edit frame, index, row, "║", style) }
  }
}

// Text above a pylon, from the column `start`.
data Label { start: Int, text: Text, style: Style }

fn Label.end(self) -> Int { @start + tui.display_width(@text) }

// A name is centred, unless it goes with an arrow, which has to be in the pylon's own column. It's
// none if the name doesn't fit on either side of that.
fn name_label(name: Str, index: Int, is_lifted: Bool, width: Int) -> Label? {
  size = tui.display_width(name)
  if not is_lifted {
    return Label { start: max(min(index - size / 2, width - size), 0), text: name, style: Style {} }
  }

  style = wording.uplift_style
  if index + size < width { return Label { start: index, text: "↑{name}", style } }
  if size <= index { Label { start: index - size, text: "{name}↑", style } } else { none }
}

// A name is left out if it would run into the one before, or into another pylon's arrow. An arrow
// is never left out.
fn labels(line: Line, view: Viewport, width: Int) -> List<Label> {
  arrows = line.lifted_pylons().map(number => view.column_of(line.pylons[number].at))
  var placed = List<Label>(), free_from = 0
  for number, pylon in line.pylons {
    index = view.column_of(pylon.at)
    if not 0 <= index < view.columns { continue }
    is_lifted = line.is_lifted(number)
    if name_label(pylon.name, index, is_lifted, width) is some(label)
        and label.start >= free_from
        and arrows.count(arrow => label.start - 1 <= arrow <= label.end()) == Int(is_lifted) {
      free_from = label.end() + 1
      placed.push(label)
    } else if is_lifted {
      placed.push(Label { start: index, text: "↑", style: wording.uplift_style })
    }
  }

  placed
}

// A label goes above all else in its columns, so that neither hides the other.
fn draw_labels(edit frame: Frame, ruler: Ruler, line: Line, view: Viewport, columns: [Column]) {
  for label in labels(line, view, frame.columns - gutter) {
    below = levels_in(line, columns[label.start..min(label.end() + 1, columns.size)])
    ruler.put(edit frame, label.start, ruler.row(below.high) + 1, label.text, label.style)
  }
}

fn draw_band(edit frame: Frame, ruler: Ruler, line: Line, index: Int, column: Column) {
  cell = column.cell
  middle = cell.from + cell.length() / 2
  var floor_dots = List.filled(ruler.rows, u8(0)), rope_dots = List.filled(ruler.rows, u8(0))
  for side, half in [Stretch { ..cell, to: middle }, Stretch { ..cell, from: middle }] {
    swept = sweep(line, half) else panic("a cell is between the stations")
    set_dots(edit floor_dots, ruler, side, swept.floors)
    set_dots(edit rope_dots, ruler, side, Levels { ..swept.rope, high: swept.rope.low })
  }

  verdict = column.assessment.verdict
  style = if verdict is :clear { band_style } else { look(verdict).style }
  for row in 0..ruler.rows {
    dots = floor_dots[row] | rope_dots[row]
    if dots == 0 { continue }
    glyph = Char(0x2800 + u32(dots))
    ruler.put(edit frame, index, row, "{glyph}", if floor_dots[row] == 0 { muted } else { style })
  }
}

// The bit of each dot in a braille character, for its left and right sides, from the bottom up.
const dot_bits: [[u8; 4]; 2] = [[0x40, 0x04, 0x02, 0x01], [0x80, 0x20, 0x10, 0x08]]

fn set_dots(edit rows: [u8], ruler: Ruler, side: Int, levels: Levels) {
  for dot in ruler.height(levels.low, 4)..=ruler.height(levels.high, 4) {
    rows[dot / 4] |= dot_bits[side][dot % 4]
  }
}
