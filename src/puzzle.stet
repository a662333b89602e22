// A design to sew, and the verdict on a try at it.
import random
import ./cloth { Cloth, Faults, Span }
import ./designer
import ./level { Level }
import ./machine { Machine }

pub type DesignNumber = Int where it >= 1

// The design is whatever the hidden route left on the cloth, so it can always be sewn.
pub data Puzzle { solution: Machine }

// The same level and number always give the same puzzle.
pub fn Puzzle.new(level: Level, number: DesignNumber) -> Puzzle {
  var rng = random.stream(number, Int(level))
  Puzzle { solution: designer.invent(edit rng, level) }
}

pub fn Puzzle.design(self) -> read Cloth { @solution.sewn }

pub spec fn Puzzle.is_finished_on(self, attempt: Machine) -> Bool {
  every span: Span { attempt.sewn.get(span) == @solution.sewn.get(span) }
}

// The program's own cost.
pub fn Puzzle.par(self) -> Int { @solution.cost() }

// `over_par` is negative if the player's route was the cheaper one.
pub type Verdict = unfinished(Faults) | finished(over_par: Int)

pub fn Puzzle.judge(self, attempt: Machine) -> Verdict {
  claim (result is :finished(_)) == @is_finished_on(attempt)
  claim if result is :finished(over_par) { over_par == attempt.cost() - @solution.cost() }

  // A player who hasn't finished is always told of something to mend.
  claim if result is :unfinished(faults) { faults.missing + faults.miscolored + faults.stray > 0 }

  if cloth.looks_like(attempt.sewn, @design()) {
    :finished(attempt.cost() - @par())
  } else {
    :unfinished(cloth.faults(attempt.sewn, @design()))
  }
}

// A player who copies the hidden needles and route is never refused, and finishes at par.
pub fn can_be_sewn_at_par(puzzle: Puzzle) -> Bool {
  claim succeeds and result

  puzzle.judge(machine.sew(puzzle.solution.bar, puzzle.solution.route)) == :finished(0)
}
