// Invents every design that the program may choose at random. That shows that the search for each
// one ends, and that none has changed. src/puzzle.tests has a quicker sample.
import /src/level { Level }
import ./fingerprint

// Players pass design numbers on, so if a change alters one of these, mend the change.
table published(level: Level) -> Str {
  :echo      => "fa7c2c17f7accd61"
  :neighbors => "87bd3d6bc4a43a5d"
  :overlay   => "47533bdad817f84b"
  :rest      => "a911881caebea972"
  :leap      => "b10c0b9764c8c976"
  :sampler   => "15c4c8d02ade48d3"
}

fn main() {
  for level in Level.all {
    if fingerprint.of_first(999, level) != published(level) {
      panic("a design at the level {level.name} has changed")
    }
  }
}
