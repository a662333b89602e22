import /test/onlooker

// Returns the stitches of a path from the top left hole.
fn stitches(thread: Thread, path: [Direction]) -> Cloth {
  var made = Cloth(), at = Hole { column: 0, row: 0 }
  for direction in path {
    made[at.span(direction)] = thread
    at = at.next(direction)
  }

  made
}

fn Board.corner(self) -> List<Text> {
  @draw().text().lines()[..3].map(line => {
    line.pad_end(width).char_list()[margin..margin + 9].map(char => "{char}").join("")
  })
}

const square = stitches(:red, [:right, :down, :left, :up])

test "the design is thin, and stitches are thick" {
  sewn = stitches(:red, [:right])
  expect Board { design: square, sewn }.corner() == ["┍━━━┑   ·", "│   │    ", "└───┘   ·"]
}

test "a stray stitch and a wrong color are marked" {
  sewn = stitches(:blue, [:right, :right, :down])
  expect Board { design: square, sewn }.corner() == ["┍━!r┯━×━┓", "│   │   ┃", "└───┘   ╹"]
  expect Board { design: none, sewn }.corner() == ["╺━━━━━━━┓", "        ┃", "·   ·   ╹"]
}

test "letters name the threads" {
  sewn = stitches(:red, [:down])
  board = Board { design: square, sewn, has_letters: true }
  expect board.corner() == ["┎─r─┐   ·", "┃r  │r   ", "┖─r─┘   ·"]
}

test "each thread is drawn in its own color" {
  thread = each(Thread.all)
  sewn = stitches(thread, [:right])
  top = Board { design: none, sewn }.draw().runs()[0]
  expect top.any(run => run.text == "╺━━━╸" and run.style.color == thread_color(thread))
  expect Thread.all.count(other => thread_color(other) == thread_color(thread)) == 1
}

test "a hole has the color of most of its thickest lines" {
  hole = Hole { column: 1, row: 1 }
  design: Cloth = Map.of(Direction.all, way => (hole.span(way), :green))
  odd = each(Direction.all)
  mixed: Cloth =
    Map.of(Direction.all, way => (hole.span(way), if way == odd { :red } else { :blue }))
  (sewn, expected) = each(
    (Cloth(), Thread.green),
    (Map.of_pairs([(hole.span(odd), Thread.red)]), Thread.red),
    (mixed, Thread.blue),
  )

  middle = Board { design, sewn }.draw()
    .runs()[2]
    .first_where(run => { run.text.chars.any(char => char is '┼'..='╋') })

  expect onlooker.hue(middle?.style.color else :usual) == expected
}

// The characters that have a thin or a thick arm in each direction, by their names in Unicode.
table thin_arms(direction: Direction) -> Str {
  :left  => "─┐┒┘┚┤┦┧┨┬┮┰┲┴┶┸┺┼┾╀╁╂╄╆╊╴╼"
  :right => "─┌┎└┖├┞┟┠┬┭┰┱┴┵┸┹┼┽╀╁╂╃╅╉╶╾"
  :up    => "│└┕┘┙├┝┟┢┤┥┧┪┴┵┶┷┼┽┾┿╁╅╆╈╵╽"
  :down  => "│┌┍┐┑├┝┞┡┤┥┦┩┬┭┮┯┼┽┾┿╀╃╄╇╷╿"
}

table thick_arms(direction: Direction) -> Str {
  :left  => "━┑┓┙┛┥┩┪┫┭┯┱┳┵┷┹┻┽┿╃╅╇╈╉╋╸╾"
  :right => "━┍┏┕┗┝┡┢┣┮┯┲┳┶┷┺┻┾┿╄╆╇╈╊╋╺╼"
  :up    => "┃┖┗┚┛┞┠┡┣┦┨┩┫┸┹┺┻╀╂╃╄╇╉╊╋╹╿"
  :down  => "┃┎┏┒┓┟┠┢┣┧┨┪┫┰┱┲┳╁╂╅╆╈╉╊╋╻╽"
}

test "a hole has an arm for each line that meets it, as thick as that line" {
  hole = Hole { column: 1, row: 1 }
  var design = Cloth(), sewn = Cloth()
  for way in Direction.all {
    weight = each(Weight.all)
    if weight is :printed { design[hole.span(way)] = :red }
    if weight is :sewn { sewn[hole.span(way)] = :red }
  }

  glyph = "{Board { design, sewn }.corner()[2].char_list()[4]}"
  for way in Direction.all {
    expect thin_arms(way).contains(glyph) == design.has(hole.span(way))
    expect thick_arms(way).contains(glyph) == sewn.has(hole.span(way))
  }
}
