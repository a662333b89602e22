// The embroidery machine, which sews a route with a bar of needles. The player and the program both
// use it, so they have the same rules and prices.
part machine_rules

import ./bar { Bar, Needle }
import ./cloth { Cloth, Direction, Hole, Span, Thread }

// Needles are counted from the left of the bar.
pub type NeedleIndex = Int where 0 <= it < bar.max_needles

pub type Step =
  | stitch(Direction)
  | pause(NeedleIndex)
  | resume(NeedleIndex)
  | cut                // Cuts all the threads, and lifts the bar.
  | travel(Direction)  // Moves the bar while it's lifted.
  | lower

pub const stitch_price = 1
pub const pause_price = 2
pub const cut_price = 4

table price(step: Step) -> Int {
  :stitch(_)                         => stitch_price
  :pause(_)                          => pause_price
  :cut                               => cut_price
  :resume(_) or :travel(_) or :lower => 0
}

pub table Refusal | message: Str {
  frame           | "The frame stops the bar: a needle would leave the cloth."
  no_such_needle  | "The bar has no needle with that number."
  out_of_turn     | "That step doesn't follow from the one before."
}

// How far the bar has moved from where it started.
pub data Shift { dx: Int = 0, dy: Int = 0 }

fn Shift.moved(self, direction: Direction) -> Shift {
  Shift { dx: @dx + direction.dx, dy: @dy + direction.dy }
}

fn Shift.hole_of(self, needle: Needle, setup: Bar) -> Hole {
  Hole { column: needle.column + @dx, row: setup.row + @dy }
}

pub type Paused = [Bool; bar.max_needles]

pub type Machine {
  pub readonly bar: Bar,
  pub readonly route: List<Step> = [],
  pub readonly shift: Shift = Shift {},
  pub readonly paused: Paused = [false; bar.max_needles],
  pub readonly is_lifted: Bool = false,
  pub readonly sewn: Cloth = Cloth(),
}
  claim is_legal(@bar, @route) and stays_on_cloth(@bar, @route)
  claim @shift.dx == moved_right(@route) and @shift.dy == moved_down(@route)
  claim every index in 0..bar.max_needles { @paused[index] == is_paused_after(@route, index) }
  claim @is_lifted == is_lifted_after(@route)

  // The cloth shows the latest stitch in each span, and nothing else.
  claim every span: Span { @sewn.get(span) == latest_thread(@bar, @route, span) }

pub fn Machine.new(take bar: Bar) -> Machine { Machine { bar } }

// Returns the hole that this needle is over.
pub fn Machine.hole_of(self, needle: Needle) -> Hole { @shift.hole_of(needle, @bar) }

pub fn Machine.cost(self) -> Int {
  claim result == cost_of(@route)

  @route.sum(step => price(step))
}

fn Machine.has_room(self, direction: Direction) -> Bool {
  @bar.needles.all(needle => @hole_of(needle).next(direction).is_on_cloth())
}

fn Machine.refusal(self, step: Step) -> Refusal? {
  match step {
    :stitch(direction) | :travel(direction) if not @has_room(direction) => :frame
    :pause(index) | :resume(index) if index >= @bar.needles.size => :no_such_needle
    :stitch(_) | :cut if @is_lifted => :out_of_turn
    :travel(_) | :lower if not @is_lifted => :out_of_turn
    :pause(index) if @paused[index] => :out_of_turn
    :resume(index) if not @paused[index] => :out_of_turn
    else => none
  }
}

pub fn Machine.apply(edit self, step: Step) {
  claim succeeds == allows(old @bar, old @route, step)
  claim if succeeds { @bar == old @bar and @route == old @route + [step] }
  claim if fails { identical(self, old self) }

  // No step loses a stitch, and no free step changes the cloth.
  claim every span: Span {
    if (old @sewn).has(span) { @sewn.has(span) }
  }

  claim if price(step) <= 0 { identical(@sewn, old @sewn) }

  if @refusal(step) is some(reason) { fail reason }

  match step {
    :stitch(direction) => {
      stitch_all(edit @sewn, @bar, @shift, @paused, direction)
      @shift = @shift.moved(direction)
    }
    :travel(direction) => @shift = @shift.moved(direction)
    :pause(index) => @paused[index] = true
    :resume(index) => @paused[index] = false
    :cut => @is_lifted = true
    :lower => @is_lifted = false
  }

  @route.push(step)
}

// Makes one stitch with each needle that isn't paused.
fn stitch_all(edit sewn: Cloth, setup: Bar, shift: Shift, paused: Paused, direction: Direction) {
  claim every span: Span {
    if needle_over(span, setup, shift.dx, shift.dy, direction) is some(index)
        and not paused[index] {
      sewn.get(span) == setup.needles[index].thread
    } else {
      sewn.get(span) == (old sewn).get(span)
    }
  }

  for at, needle in setup.needles {
    invariant every span: Span {
      if needle_over(span, setup, shift.dx, shift.dy, direction) is some(index)
          and index < at
          and not paused[index] {
        sewn.get(span) == setup.needles[index].thread
      } else {
        sewn.get(span) == (old sewn).get(span)
      }
    }

    if not paused[at] {
      sewn[shift.hole_of(needle, setup).span(direction)] = needle.thread
    }
  }
}

// Sews a whole route on a fresh cloth.
pub fn sew(setup: Bar, route: [Step]) -> Machine {
  claim succeeds == is_legal(setup, route)
  claim if succeeds { result.bar == setup and result.route == route }

  var machine = Machine.new(copy setup)
  for at, step in route {
    proof legal_from_the_start(setup, route, at + 1)
    machine.apply(step)
  }

  machine
}

// Whether each pause and resume names a needle, on a bar of this many.
pub fn has_needles_for(route: [Step], needles: Int) -> Bool {
  route.all(step => match step {
    :pause(index) | :resume(index) => index < needles
    else => true
  })
}

// Unpicks the last step, and returns it. The cloth keeps nothing of what a stitch covered, so the
// rest of the route is sewn again.
pub fn Machine.undo(edit self) -> Step? {
  claim never panics
  claim result == (old @route).last() and @bar == old @bar
  claim @route == (old @route)[..max((old @route).size - 1, 0)]

  last = try @route.last()
  self = sew(@bar, @route[..@route.size - 1]) catch _ { panic("these steps were accepted before") }
  last
}
