// A machine whose route can be wound back and forward.
import ./bar { Bar }
import ./cloth { Span }
import ./machine { Machine, Step }
import ./pairing { OldNeedles }

// `undone` has the steps that can be redone, with the next one last.
pub type Tape { pub readonly machine: Machine, pub readonly undone: List<Step> = [] }
  // Only a new step, a dropped one or renumbering changes the kept route, and only `restart_with`
  // changes the needles.
  claim every method except [record, drop_step, renumber] { @kept() == (old self).kept() }
  claim every method except [restart_with] { @machine.bar == old @machine.bar }

// The steps that are sewn, and then those that can be redone.
pub spec fn Tape.kept(self) -> [Step] { @machine.route + @undone.reversed() }

// The kept route without the first of the steps that can be redone.
pub spec fn Tape.kept_but_next(self) -> [Step] {
  sewn = @machine.route.size
  @kept()[..sewn] + @kept()[min(sewn + 1, @kept().size)..]
}

// Whether these needles can sew all of the kept route.
pub spec fn Tape.fits(self) -> Bool { machine.is_legal(@machine.bar, @kept()) }

// Whether there's a step to redo, which the machine would refuse.
pub spec fn Tape.is_stuck(self) -> Bool {
  @undone.last() is some(next) and not machine.allows(@machine.bar, @machine.route, next)
}

pub type NothingToDrop {}

pub fn Tape.new(take machine: Machine, take undone: List<Step> = []) -> Tape {
  Tape { machine, undone }
}

// Returns the number of steps in the kept route.
pub fn Tape.size(self) -> Int { @machine.route.size + @undone.size }

// Takes a new step, which replaces whatever was undone.
pub fn Tape.record(edit self, step: Step) {
  claim succeeds == machine.allows(old @machine.bar, old @machine.route, step)
  claim if succeeds {
    @machine.route == old @machine.route + [step] and @undone.is_empty()
  }

  claim if fails { identical(self, old self) }

  @machine.apply(step)
  @undone.clear()
}

pub fn Tape.undo(edit self) {
  claim @machine.route.size == max((old @machine.route).size - 1, 0)

  if @machine.undo() is some(step) { @undone.push(step) }
}

// It can fail only after the bar has been changed or a step dropped, and then the step stays on the
// tape.
pub fn Tape.redo(edit self) {
  claim fails == (old self).is_stuck()
  claim if (old self).fits() { succeeds }
  claim if succeeds {
    @machine.route.size == min((old @machine.route).size + 1, @kept().size)
  }

  claim if fails { identical(self, old self) }

  step = @undone.last() else return
  proof machine.legal_from_the_start(@machine.bar, @kept(), @machine.route.size + 1)
  @machine.apply(step)
  _ = @undone.pop()
}

// Sews the kept route as far as it goes.
pub fn Tape.redo_all(edit self) {
  claim terminates
  claim succeeds == (old self).fits()
  claim if succeeds { @machine.route == (old self).kept() } else { @is_stuck() }

  while not @undone.is_empty() { @redo() }
}

// Forgets the step that would be redone next. Those after it stay, even if they no longer fit.
pub fn Tape.drop_step(edit self) {
  claim fails == (old @undone).is_empty()
  claim identical(@machine, old @machine) and @kept() == (old self).kept_but_next()

  _ = @undone.pop() else fail NothingToDrop {}
}

pub fn Tape.rewind(edit self) {
  claim @machine.route.is_empty()

  @restart_with(@machine.bar)
}

// Unpicks the whole route and changes the bar. The route is kept, to be redone with the new
// needles.
pub fn Tape.restart_with(edit self, take setup: Bar) {
  claim @machine.bar == old setup and @machine.route.is_empty()

  @undone.append(@machine.route.reversed())
  @machine = Machine.new(setup)
}

// Unpicks the whole route, which was sewn with `old_needles`, and gives its pauses to this bar's.
pub fn Tape.renumber(edit self, old_needles: OldNeedles) {
  claim @machine.route.is_empty()
  claim @kept() == old_needles.route_for((old self).kept(), @machine.bar)

  @rewind()
  @undone = old_needles.renumber(@undone.reversed(), @machine.bar).reversed()
}

// A step and then undo give back the cloth and the cost, and redo then gives back the step's.
pub fn undo_and_redo_are_exact(before: Tape, step: Step) -> ProofOnly<Bool> {
  claim succeeds and result

  var stepped = copy before
  stepped.record(step) catch _ { return proof_only(true) }

  var wound = copy stepped
  wound.undo()
  spec is_undone = looks_and_costs_the_same(wound.machine, before.machine)
  wound.redo()
  proof_only(is_undone and looks_and_costs_the_same(wound.machine, stepped.machine))
}

spec fn looks_and_costs_the_same(one: Machine, other: Machine) -> Bool {
  one.cost() == other.cost() and every span: Span { one.sewn.get(span) == other.sewn.get(span) }
}
