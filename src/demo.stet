// Shows the hidden route, or the player's best. It starts with only the needles, so a player can
// take a small hint and leave.
import ./machine { Machine }
import ./tape { Tape }

pub type Subject = machine | best

pub type Demo {
  pub readonly subject: Subject,
  pub readonly tape: Tape,
  pub readonly is_playing: Bool = false,
}
  // It stays on the needles and the route that it started with, and no step of that is refused.
  claim @tape.fits()
  claim every method {
    @tape.machine.bar == old @tape.machine.bar and @tape.kept() == (old @tape).kept()
  }

pub fn Demo.new(subject: Subject, made: Machine) -> Demo {
  claim result.subject == subject and result.tape.machine.bar == made.bar
  claim result.tape.kept() == made.route and result.tape.machine.route.is_empty()

  var tape = Tape.new(made)
  tape.rewind()
  Demo { subject, tape }
}

// Takes the next step, and stops playing at the end.
pub fn Demo.advance(edit self) {
  claim never panics
  claim @tape.machine.route.size == min((old @tape.machine.route).size + 1, @tape.kept().size)

  @tape.redo() catch _ { panic("the machine has sewn this route before") }
  if @tape.undone.is_empty() { @is_playing = false }
}

pub fn Demo.step_forward(edit self) {
  @is_playing = false
  @advance()
}

pub fn Demo.step_back(edit self) {
  @is_playing = false
  @tape.undo()
}

pub fn Demo.toggle_playing(edit self) {
  if @tape.undone.is_empty() { @tape.rewind() }
  @is_playing = not @is_playing
}
