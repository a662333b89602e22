// Writes designs down, so that tests notice if a design's number comes to mean another one.
import codec
import sha256
import /src/cloth { Direction }
import /src/level { Level }
import /src/puzzle { DesignNumber, Puzzle }

table arrow(direction: Direction) -> Str {
  :left  => "←"
  :right => "→"
  :up    => "↑"
  :down  => "↓"
}

// Returns the hidden needles and route, which are proved to fix the design and its cost.
pub fn recipe(level: Level, number: DesignNumber) -> Text {
  solution = Puzzle.new(level, number).solution
  needles = solution.bar.needles.map(needle => "{needle.column}{needle.thread.letter}")
  route = solution.route.map(step => match step {
    :stitch(direction) | :travel(direction) => "{arrow(direction)}"
    :pause(index) => "-{index + 1}"
    :resume(index) => "+{index + 1}"
    :cut => "("
    :lower => ")"
  })

  "row {solution.bar.row}: {needles.join(" ")} {route.join("")}"
}

// Returns a short hash of a level's first `count` designs.
pub fn of_first(count: Size, level: Level) -> Text {
  recipes = List.filled_by(count, index => recipe(level, index + 1))
  codec.hex(sha256.sha256(recipes.join("\n"))[..8])
}
