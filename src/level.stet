// The kinds of design, from the easiest to the hardest.

// - `needles` has the numbers of needles that the hidden route may use.
// - `stitches` is the least length of its main motif.
// - `joins` is the fewest closed shapes that neighbors have to make between them.
// - `covers` is the fewest stitches that another color has to hide. If it's 0, none may be hidden.
pub table Level | needles: [Int; 2] | stitches: Int | joins: Int | covers: Int | pauses: Int
    | cuts: Int {
  echo      | [2, 3] | 10 | 0 | 0 | 0 | 0
  neighbors | [3, 4] | 12 | 2 | 0 | 0 | 0
  overlay   | [3, 4] | 14 | 1 | 3 | 0 | 0
  rest      | [3, 5] | 16 | 1 | 1 | 1 | 0
  leap      | [4, 5] | 12 | 2 | 2 | 0 | 1
  sampler   | [5, 6] | 16 | 3 | 4 | 2 | 1
}

pub table advice(level: Level) -> Str {
  :echo      => "Find the shape that repeats, and start a needle at the same spot on each."
  :neighbors => "Neighboring needles finish each other's shapes. What does one sew alone?"
  :overlay   => "Where stitches coincide the latest color shows, so direction matters."
  :rest      => "One needle sits out part of this route."
  :leap      => "This route has a gap. Cut the threads to cross it."
  :sampler   => "Everything at once: shared shapes, hidden stitches, pauses and a cut."
}
