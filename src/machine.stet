// The embroidery machine, which sews a route with a bar of needles. The player and the program both
// use it, so they have the same rules and prices.
import ./bar { Bar, Needle }
import ./cloth { Cloth, Direction, Hole, Span, Thread }

// Needles are counted from the left of the bar.
pub type NeedleIndex = Int where 0 <= it < bar.max_needles

pub type Step =
  | stitch(Direction)
  | pause(NeedleIndex)
  | resume(NeedleIndex)
  | cut                // Cuts all the threads, and lifts the bar.
  | travel(Direction)  // Moves the bar while it's lifted.
  | lower

pub const stitch_price = 1
pub const pause_price = 2
pub const cut_price = 4

table price(step: Step) -> Int {
  :stitch(_)                         => stitch_price
  :pause(_)                          => pause_price
  :cut                               => cut_price
  :resume(_) or :travel(_) or :lower => 0
}

pub table Refusal | message: Str {
  frame           | "The frame stops the bar: a needle would leave the cloth."
  no_such_needle  | "The bar has no needle with that number."
  out_of_turn     | "That step doesn't follow from the one before."
}

// How far the bar has moved from where it started.
pub data Shift { dx: Int = 0, dy: Int = 0 }

pub type Machine {
  pub readonly bar: Bar,
  pub readonly route: List<Step> = [],
  pub readonly shift: Shift = Shift {},
  pub readonly paused: [Bool; bar.max_needles] = [false; bar.max_needles],
  pub readonly is_lifted: Bool = false,
  pub readonly sewn: Cloth = Cloth(),
}

pub fn Machine.new(take bar: Bar) -> Machine { Machine { bar } }

// Returns the hole that this needle is over.
pub fn Machine.hole_of(self, needle: Needle) -> Hole {
  Hole { column: needle.column + @shift.dx, row: @bar.row + @shift.dy }
}

pub fn Machine.cost(self) -> Int { @route.sum(step => price(step)) }

fn Machine.has_room(self, direction: Direction) -> Bool {
  @bar.needles.all(needle => @hole_of(needle).next(direction).is_on_cloth())
}

fn Machine.refusal(self, step: Step) -> Refusal? {
  match step {
    :stitch(direction) | :travel(direction) if not @has_room(direction) => :frame
    :pause(index) | :resume(index) if index >= @bar.needles.size => :no_such_needle
    :stitch(_) | :cut if @is_lifted => :out_of_turn
    :travel(_) | :lower if not @is_lifted => :out_of_turn
    :pause(index) if @paused[index] => :out_of_turn
    :resume(index) if not @paused[index] => :out_of_turn
    else => none
  }
}

pub fn Machine.apply(edit self, step: Step) {
  if @refusal(step) is some(reason) { fail reason }

  match step {
    :stitch(direction) => {
      for index, needle in @bar.needles {
        if not @paused[index] { @sewn[@hole_of(needle).span(direction)] = needle.thread }
      }

      @shift = @shift.moved(direction)
    }
    :travel(direction) => @shift = @shift.moved(direction)
    :pause(index) => @paused[index] = true
    :resume(index) => @paused[index] = false
    :cut => @is_lifted = true
    :lower => @is_lifted = false
  }

  @route.push(step)
}

fn Shift.moved(self, direction: Direction) -> Shift {
  Shift { dx: @dx + direction.dx, dy: @dy + direction.dy }
}

// Sews a whole route on a fresh cloth.
pub fn sew(take bar: Bar, route: [Step]) -> Machine {
  var machine = Machine.new(bar)
  for step in route { machine.apply(step) }
  machine
}

// Unpicks the last step, and returns it. The cloth keeps nothing of what a stitch covered, so the
// rest of the route is sewn again.
pub fn Machine.undo(edit self) -> Step? {
  last = try @route.last()
  self = sew(@bar, @route[..@route.size - 1]) catch _ { panic("these steps were accepted before") }
  last
}
