// Reads the cloth off a screen as a player does, by the thickness and the hue of each line. It
// shares no code, colors or positions with the drawing.
import extra/tui { Color, Frame, Style }
import /src/cloth { Cloth, Hole, Span, Thread }

pub data Cell { char: Char, style: Style }

// A needle's number on the cloth, or its label on the bar. `thread` is the color that it's in.
pub data Marker { text: Text, hole: Hole, thread: Thread?, is_solid: Bool }

pub data Sight {
  thin: Cloth = Cloth(),
  thick: Cloth = Cloth(),
  // What's written on a line or beside it.
  labels: Map<Span, Text> = Map(),
  needles: List<Marker> = [],
  // Each of these has the hole of the top row that it's above.
  bar: List<Marker> = [],
  cursor: Hole? = none,
  // The colors of the frame around the cloth.
  frame_colors: List<Color> = [],
}

// Returns the red, green and blue in a color, each from 0 to 5.
fn channels(color: Color) -> [Int; 3] {
  match color {
    :red | :numbered(9) => [5, 0, 0]
    :green | :numbered(10) => [0, 5, 0]
    :yellow | :numbered(11) => [5, 5, 0]
    :blue | :numbered(12) => [0, 0, 5]
    :numbered(code) if 16 <= code < 232 => {
      cube = Int(code) - 16
      [cube / 36, cube / 6 % 6, cube % 6]
    }
    else => [0, 0, 0]
  }
}

// Returns the thread that anyone would say a color is, or none for a gray or a mixture.
pub fn hue(color: Color) -> Thread? {
  [red, green, blue] = channels(color)
  if red >= max(green, blue) + 2 { return :red }
  if green >= max(red, blue) + 2 { return :green }
  if blue >= max(red, green) + 2 { return :blue }
  if min(red, green) >= blue + 2 { :yellow } else { none }
}

// `left` and `top` are the cell of the cloth's first hole.
type Grid { cells: List<List<Cell>>, left: Int, top: Int }

fn Grid.new(frame: Frame) -> Grid {
  cells = frame.runs().map(row => row.flat_map(run => {
    run.text.char_list().map(char => Cell { char, style: run.style })
  }))

  for y, row in cells {
    if row.find_where(cell => cell.char == '╭') is some(x) {
      return Grid { cells, left: x + 3, top: y + 1 }
    }
  }

  panic("the screen has no cloth")
}

// Returns the cell that's `dx` and `dy` away from a hole.
fn Grid.near(self, hole: Hole, dx: Int, dy: Int) -> Cell {
  row = @cells[@top + 2 * hole.row + dy]
  row.get(@left + 4 * hole.column + dx) else Cell { char: ' ', style: Style {} }
}

fn Grid.frame_cells(self) -> List<Cell> {
  (left, right) = (@left - 3, @left + 4 * cloth.columns - 1)
  (top, bottom) = (@top - 1, @top + 2 * cloth.rows - 1)
  var cells = @cells[top][left..=right] + @cells[bottom][left..=right]
  for row in @cells[top + 1..bottom] { cells.extend([row[left], row[right]]) }
  cells
}

fn marker(cells: [Cell], hole: Hole) -> Marker {
  style = cells[0].style
  text = Text.from_chars(cells.map(cell => cell.char))
  Marker { text, hole, thread: hue(style.color), is_solid: style.reverse }
}

fn Sight.add_span(edit self, span: Span, cells: [Cell]) {
  for cell in cells {
    if cell.char is ' ' | '[' | ']' { continue }
    if cell.char is not '─' | '│' | '━' | '┃' {
      @labels.get_or_insert(span, "").push_char(cell.char)
      continue
    }

    thread = hue(cell.style.color) else panic("the line at {span} has no thread's color")
    if channels(cell.style.background) != [0, 0, 0] { panic("the cloth has a color at {span}") }
    if cell.char is '─' | '│' { @thin[span] = thread } else { @thick[span] = thread }
  }
}

pub fn look_at(frame: Frame) -> Sight {
  grid = Grid.new(frame)
  var sight = Sight {}
  for row in 0..cloth.rows {
    for column in 0..cloth.columns {
      hole = Hole { column, row }
      across = [1, 2, 3].map(dx => grid.near(hole, dx, 0))
      sight.add_span(hole.span(:right), if hole.next(:right).is_on_cloth() { across } else { [] })
      if hole.next(:down).is_on_cloth() {
        sight.add_span(hole.span(:down), [0, 1, 2].map(dx => grid.near(hole, dx, 1)))
      }

      here = grid.near(hole, 0, 0)
      if here.char.is_digit() { sight.needles.push(marker([here], hole)) }
      if grid.near(hole, -1, 0).char == '[' and across[0].char == ']' { sight.cursor = hole }
      if row == 0 and grid.near(hole, 0, -2).char == ':' {
        sight.bar.push(marker([-1, 0, 1].map(dx => grid.near(hole, dx, -2)), hole))
      }
    }
  }

  for cell in grid.frame_cells() { sight.frame_colors.push_unique(cell.style.color) }
  sight
}

// Returns the design that the screen asks for. A stitch hides it, unless a mark says otherwise.
pub fn Sight.design(self) -> Cloth {
  var design = copy @thin
  for span, thread in @thick {
    label = @labels.get(span) else ""
    if label == "×" { continue }
    design[span] = Thread.all.first_where(wanted => label == "!{wanted.name[..1]}") else thread
  }

  design
}

pub fn has_all(screen: Str, parts: [Str]) -> Bool { parts.all(part => screen.contains(part)) }
