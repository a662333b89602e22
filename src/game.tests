const left = Action.move_cursor(:left)
const right = Action.move_cursor(:right)
const sew_right = Action.move_bar(:right)

// The design is two red stitches to the right from the cursor, sewn by one needle.
fn after(actions: [Action]) -> Game {
  var setup = Bar.new(3)
  setup.put(9, :red)
  var game = Game.new(Puzzle { solution: machine.sew(setup, [:stitch(:right), :stitch(:right)]) })
  for action in actions { expect game.act(action) is none }
  game
}

const solving: List<Action> = [:put_needle(:red), :start_sewing, sew_right, sew_right]

test "sewing can't start with an empty bar" {
  var game = after([:put_needle(:red), :remove_needle])
  expect game.act(:start_sewing) is not none and game.phase == :threading
}

test "the cursor stops at the frame" {
  var game = after(List.filled(9, left))
  expect game.act(left) is not none and game.cursor == 0
}

test "the best cost is kept, and only a finished cloth sets it" {
  expect after(solving[..3]).best() is none
  expect after(solving + [:move_bar(:left)]).best() == 2
  game = after(solving + [:rethread, right, :put_needle(:red), :start_sewing, :redo])
  expect game.verdict() == :finished(-1) and game.best() == 1
}

test "the best try ends at the step that finished, and outlasts a new route" {
  finished = after(solving).tape.machine
  later: List<Action> = each(
    [:move_bar(:left)],
    [:toggle_cut, sew_right],
    [:undo_all, :move_bar(:up)],
    [:rethread, :remove_needle],
  )

  expect after(solving + later).best_try == finished
}

test "on a tie the earlier try stays, and a cheaper one takes its place" {
  backward: List<Action> = [
    :rethread,
    :slide_bar(:right),
    :slide_bar(:right),
    :start_sewing,
    :move_bar(:left),
  ]
  tied = after(solving + backward + [:move_bar(:left)])
  expect tied.verdict() == :finished(0) and tied.best_try == after(solving).tape.machine

  cheaper = after(solving + [:rethread, right, :put_needle(:red), :start_sewing, :redo_all])
  expect cheaper.best_try?.route == [:stitch(:right)] and cheaper.best_try?.bar.needles.size == 2
}

test "one key pauses and resumes, and one cuts and lowers" {
  game = after(solving + [:toggle_pause(0), :toggle_pause(0), :toggle_cut, sew_right, :toggle_cut])
  expect game.tape.machine.route[2..] == [:pause(0), :resume(0), :cut, :travel(:right), :lower]
}

test "the route survives a change of thread" {
  game = after(
    [:put_needle(:blue)] + solving[1..] + [:rethread, :put_needle(:red), :start_sewing, :redo_all]
  )
  expect game.verdict() == :finished(0)
}

test "a kept route is redone as far as it fits, and the rest isn't lost" {
  var game =
    after(solving + [:rethread] + List.filled(8, Action.slide_bar(:right)) + [:start_sewing])
  expect game.act(:redo_all) == machine.Refusal.frame.message
  expect game.tape.machine.route.size == 1 and game.tape.undone.size == 1
}

test "a new step replaces what was undone" {
  game = after(solving + [:undo, :move_bar(:up), :redo])
  expect game.tape.machine.route == [:stitch(:right), :stitch(:up)]
}

test "a dropped step is gone for good, and the rest are redone from where the bar is" {
  game = after(solving[..2] + [:move_bar(:up), sew_right, sew_right, :undo_all, :drop_step])
  expect game.tape.machine.route.is_empty() and game.best() is none

  var redone = copy game
  for action in [Action.undo, :redo_all] { expect redone.act(action) is none }
  expect redone.tape.machine.route == [:stitch(:right), :stitch(:right)] and redone.best() == 2
}

test "with no step to redo, dropping is refused" {
  before = after(solving[..each(2, 3, 4)])
  var game = copy before
  expect game.act(:drop_step) == "There's no step to drop." and game == before
}

test "dropping takes out just the next step, of any kind, and changes nothing else" {
  sewing: List<Action> = [:toggle_pause(0), :toggle_cut, sew_right, :toggle_cut, :toggle_pause(0)]
  route = after(solving + sewing).tape.machine.route
  at = each(0..route.size)
  before = after(solving + sewing + List.filled(route.size - at, Action.undo))

  var game = copy before
  expect game.act(:drop_step) is none
  expect game.tape.undone.reversed() == route[at + 1..]
  expect game == Game { ..before, tape: Tape.new(before.tape.machine, game.tape.undone) }
}

test "winding back and forward again gives the same machine" (actions: List<Action>) {
  var game = after(solving)
  for action in actions.first_items(60) { _ = game.act(action) }

  before = game.tape
  _ = game.act(:undo_all)
  expect game.tape.machine.sewn.is_empty() and game.tape.machine.cost() == 0
  for _ in before.machine.route { expect game.act(:redo) is none }
  expect game.tape == before
}

test "a finish counts even if a step that doesn't fit then stops the redoing" {
  // The route is sewn one hole to the left, where there's room for all of it.
  var game =
    after([:put_needle(:red), :slide_bar(:left), :start_sewing] + List.filled(10, sew_right))
  for action in [Action.rethread, :slide_bar(:right), :start_sewing] {
    expect game.act(action) is none
  }

  expect game.best() is none and game.act(:redo_all) == machine.Refusal.frame.message
  expect game.tape.machine.cost() == 9 and game.best() == 2
}

type Move = stitch(Direction) | pause | cut

test "redoing everything leaves the same game as redoing each step" (
  moves: List<Move>,
  undone: u8,
) {
  // This route is sewn in the wrong color and place, so it first finishes when it's redone.
  var game = after([:put_needle(:blue), :slide_bar(:left), :start_sewing])
  opening: List<Move> = each([], [:stitch(:right), :stitch(:right), :stitch(:left)])
  for move in opening + moves.first_items(40) {
    _ = game.act(match move {
      :stitch(direction) => :move_bar(direction)
      :pause => :toggle_pause(0)
      :cut => :toggle_cut
    })
  }

  for _ in 0..undone % 4 { _ = game.act(:undo) }
  for action in [Action.rethread, :slide_bar(:right), :put_needle(:red), :start_sewing] {
    expect game.act(action) is none
  }

  var by_steps = copy game, refusal: Text? = none
  for _ in game.tape.undone { refusal = by_steps.act(:redo) }
  expect game.act(:redo_all) == refusal and game == by_steps
}
