// The player's work on one design, and the form in which it's saved.
import json { Json }
import sha256
import ./bar { Bar, Column }
import ./design_id { DesignId }
import ./game { Game, Phase }
import ./machine { Machine, Step }
import ./pairing { OldNeedles }
import ./puzzle { Puzzle }
import ./tape { Tape }

pub type Work { pub readonly id: DesignId, pub readonly game: Frozen<Game> }
  claim identical(@game.puzzle, Puzzle.new(@id.level, @id.number)) and @game.has_counted_cloth()

pub fn Work.new(id: DesignId, take game: Game) -> Work {
  proved require identical(game.puzzle, Puzzle.new(id.level, id.number)), game.has_counted_cloth()

  Work { id, game: Frozen.of(game) }
}

// Returns what to save in place of `earlier`, which may be another window's.
pub fn Work.over(self, earlier: Work?) -> Work {
  proved require if earlier is some(other) { other.id == @id }
  claim result.id == @id and result.game.is_but_for_best(@game)

  // No save raises or loses a best, whether it's the saved one or this window's.
  claim if @game.best() is some(mine) { result.game.best() is some(cost) and cost <= mine }
  claim if earlier?.game.best() is some(saved) {
    result.game.is_started() and result.game.best() is some(cost) and cost <= saved
  }

  Work.new(@id, @game.with_best_of((earlier else return self).game))
}

// No cloth or cost is saved. They come from sewing the steps again, so a file can't lie about them.
data SavedWork {
  design: DesignId,
  phase: Phase,
  cursor: Column,
  sewn: SavedTry,
  undone: List<Step>,
  old_needles: OldNeedles,
  best: SavedTry?,
}

data SavedTry { bar: Bar, route: List<Step> }

SavedWork is Json { is_saved = true }
SavedTry is Json

fn SavedTry.of(made: Machine) -> SavedTry { SavedTry { bar: made.bar, route: made.route } }

fn SavedTry.sew(self) -> Machine? {
  machine.sew(@bar, @route) catch _ { none }
}

pub fn Work.encode(self) -> Text {
  json.encode(SavedWork {
    design: @id,
    phase: @game.phase,
    cursor: @game.cursor,
    sewn: SavedTry.of(@game.tape.machine),
    undone: @game.tape.undone,
    old_needles: @game.old_needles,
    best: @game.best_try.map(made => SavedTry.of(made)),
  })
}

// Stands for some needles and a route on a design. A window remembers many, however long they are.
pub type Fingerprint { design: DesignId, digest: [u8; 32] }

// Returns those of the needles with their kept route, and of the best try, where there are any.
pub fn Work.fingerprints(self) -> List<Fingerprint> {
  made = @game.tape.machine
  kept = SavedTry { bar: made.bar, route: made.route + @game.tape.undone.reversed() }
  var tries = List<SavedTry>()
  if not kept.bar.needles.is_empty() or not kept.route.is_empty() { tries.push(kept) }
  if @game.best_try is some(best) { tries.push(SavedTry.of(best)) }
  tries.map(saved => Fingerprint { design: @id, digest: sha256.sha256(json.encode(saved)) })
}

// Returns none unless `contents` is work on this design that keeps the game's rules.
pub fn Work.decode(id: DesignId, contents: [u8]) -> Work? {
  claim if result is some(work) { work.id == id }

  saved = json.decode_saved<SavedWork>(contents) catch _ { return none }
  if saved.design != id { return none }

  tape = Tape.new(try saved.sewn.sew(), saved.undone)
  best_try: Machine? = if saved.best is some(best) { try best.sew() } else { none }
  puzzle = Puzzle.new(id.level, id.number)
  Work.new(
    id,
    try Game.restore(puzzle, tape, saved.old_needles, saved.phase, saved.cursor, best_try),
  )
}
