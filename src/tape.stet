// A machine whose route can be wound back and forward.
import ./bar { Bar }
import ./machine { Machine, Step }

// `undone` has the steps that can be redone, with the next one last.
pub type Tape { pub readonly machine: Machine, pub readonly undone: List<Step> = [] }

pub fn Tape.new(take machine: Machine) -> Tape { Tape { machine } }

// Takes a new step, which replaces whatever was undone.
pub fn Tape.record(edit self, step: Step) {
  claim if fails { identical(self, old self) }

  @machine.apply(step)
  @undone.clear()
}

pub fn Tape.undo(edit self) {
  if @machine.undo() is some(step) { @undone.push(step) }
}

// It can fail only after the bar has been changed, and then the step stays on the tape.
pub fn Tape.redo(edit self) {
  claim if fails { identical(self, old self) }

  step = @undone.last() else return
  @machine.apply(step)
  _ = @undone.pop()
}

pub fn Tape.redo_all(edit self) {
  while not @undone.is_empty() { @redo() }
}

pub fn Tape.rewind(edit self) { @restart_with(@machine.bar) }

// Unpicks the whole route and changes the bar. The route is kept, to be redone with the new
// needles.
pub fn Tape.restart_with(edit self, take setup: Bar) {
  @undone.append(@machine.route.reversed())
  @machine = Machine.new(setup)
}
