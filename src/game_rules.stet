part of game

// What each action does, said without the game's code. Only claims use these.

// Whether the player has anything here that they would miss.
pub spec fn Game.has_work(self) -> Bool {
  @tape.machine.bar.needles.size > 0 or @tape.kept().size > 0 or @best_try is not none
}

// Whether this is the same game as `other`, apart from the best try.
pub spec fn Game.is_but_for_best(self, other: Game) -> Bool {
  identical(@puzzle, other.puzzle)
    and identical(@tape, other.tape)
    and @old_needles == other.old_needles
    and @phase == other.phase
    and @cursor == other.cursor
}

// Whether the needles, the sewn steps, the cloth and the best try are all those of `other`.
pub spec fn Game.has_sewing_of(self, other: Game) -> Bool {
  identical(@tape.machine, other.tape.machine) and identical(@best_try, other.best_try)
}

// Whether the best cost counts the cloth that's being sewn, if that's finished.
pub spec fn Game.has_counted_cloth(self) -> Bool {
  if @phase is :sewing and @is_finished() {
    @best() is some(cost) and cost <= @tape.machine.cost()
  } else {
    true
  }
}

// The kept route, with each pause given to its needle on the bar as it is now.
pub spec fn Game.settled_route(self) -> [Step] {
  @old_needles.route_for(@tape.kept(), @tape.machine.bar)
}

spec fn Game.is_finished(self) -> Bool { @puzzle.is_finished_on(@tape.machine) }

// Whether the cloth is finished after `route`, with these needles.
spec fn Game.is_finished_by(self, route: [Step]) -> Bool {
  every span: Span {
    machine.latest_thread(@tape.machine.bar, route, span) == @puzzle.solution.sewn.get(span)
  }
}

// Whether no finish on the way from `before` was cheaper than the best cost.
spec fn Game.has_counted_finishes_since(self, before: Game) -> Bool {
  route = @tape.machine.route
  every size in before.tape.machine.route.size + 1..=route.size {
    if @is_finished_by(route[..size]) {
      @best() is some(cost) and cost <= machine.cost_of(route[..size])
    }
  }
}

// Whether the best cost is that of a finished cloth: this one, or one on the way from `before`.
spec fn Game.has_finished_at_best_since(self, before: Game) -> Bool {
  route = @tape.machine.route
  (@is_finished() and @best() == machine.cost_of(route))
    or any size in before.tape.machine.route.size + 1..=route.size {
      @is_finished_by(route[..size]) and @best() == machine.cost_of(route[..size])
    }
}

// Whether the best try is that of `before`, or is a cheaper one that's sewn on this cloth.
spec fn Game.has_best_try_since(self, before: Game) -> Bool {
  if @best() == before.best() { return identical(@best_try, before.best_try) }
  route = @tape.machine.route
  @best_try is some(made)
    and made.bar == @tape.machine.bar
    and made.route.size <= route.size
    and made.route == route[..made.route.size]
}

// The new step that `action` asks for, if it asks for one.
spec fn Game.step_for(self, action: Action) -> Step? {
  match action {
    :move_bar(way) => if @tape.machine.is_lifted { :travel(way) } else { :stitch(way) }
    :toggle_pause(index) => if @tape.machine.paused[index] { :resume(index) } else { :pause(index) }
    :toggle_cut => if @tape.machine.is_lifted { :lower } else { :cut }
    else => none
  }
}

spec fn Game.accepts(self, action: Action) -> Bool {
  setup = @tape.machine.bar
  if @step_for(action) is some(step) { return machine.allows(setup, @tape.machine.route, step) }
  match action {
    :move_cursor(:left) => @cursor > 0
    :move_cursor(:right) => @cursor < cloth.columns - 1
    :move_cursor(way) | :slide_bar(way) => setup.can_slide(way)
    :put_needle(_) => setup.has_room_at(@cursor)
    :start_sewing => setup.needles.size > 0
    :redo => not @tape.is_stuck()
    :redo_all => @tape.fits()
    :drop_step => @tape.machine.route.size < @tape.kept().size
    else => true
  }
}

// Whether the needles are as they should be once `action` has been accepted.
spec fn Game.has_needles_after(self, before: Game, action: Action) -> Bool {
  (setup, earlier) = (@tape.machine.bar, before.tape.machine.bar)
  match action {
    :move_cursor(:left) | :move_cursor(:right) => setup == earlier
    :move_cursor(way) | :slide_bar(way) => setup.is_slid(earlier, way)
    :put_needle(thread) => setup.is_changed_at(earlier, before.cursor, thread)
    :remove_needle => setup.is_changed_at(earlier, before.cursor, none)
    else => setup == earlier
  }
}

// Whether the old needles' places are as they should be once `action` has been accepted.
spec fn Game.has_old_needles_after(self, before: Game, action: Action) -> Bool {
  (places, earlier) = (@old_needles.places(), before.old_needles.places())
  match action {
    :start_sewing => places == pairing.places_on(@tape.machine.bar)
    :slide_bar(way) if @tape.machine.bar.needles.size > 0 =>
      places == earlier.map(place => place + way.dx)
    else => places == earlier
  }
}

// How many steps of the kept route are sewn once `action` has been accepted.
spec fn Game.steps_sewn_after(self, action: Action) -> Int {
  (sewn, kept) = (@tape.machine.route.size, @tape.kept().size)
  match action {
    :move_bar(_) | :toggle_pause(_) | :toggle_cut => sewn + 1
    :undo => max(sewn - 1, 0)
    :redo => min(sewn + 1, kept)
    :redo_all => kept
    :move_cursor(:left) | :move_cursor(:right) | :drop_step => sewn
    :move_cursor(_) | :slide_bar(_) | :put_needle(_) | :remove_needle => 0
    :start_sewing | :undo_all | :rethread => 0
  }
}

spec fn Game.cursor_after(self, action: Action) -> Int {
  if action is :move_cursor(way) { @cursor + way.dx } else { @cursor }
}

spec fn Game.phase_after(self, action: Action) -> Phase {
  match action {
    :start_sewing => :sewing
    :rethread => :threading
    else => @phase
  }
}
