// What each key does. Only Ctrl-C, which quits, and Ctrl-L, which redraws, are left to term_ui.
import extra/tui { Event, Key }
import ./app { App }
import ./cloth { Direction, Thread }
import ./demo { Demo }
import ./game { Action }
import ./listing
import ./machine

// `leave` ends the view, to quit or to suspend.
pub type Response = used | unused | leave

// Unless the terminal `has_room` for the page, the player can't see their work, and can only leave.
pub fn handle(edit state: App, event: Event, has_room: Bool) -> Response {
  claim if not has_room { state.has_work_of(old state) }

  // On the help page, q only closes that page.
  shows_help = has_room and state.is_help_open
  match event {
    :key(:char('q'), :plain) if not shows_help => return :leave
    :key(:char('z'), :ctrl) => {
      state.wants_to_suspend = true
      return :leave
    }
    :key(key, :plain) if has_room => press(edit state, key)
    // Some terminals send Backspace as Ctrl-H.
    :key(:char('h'), :ctrl) if has_room => press(edit state, :backspace)
    else => return :unused
  }

  :used
}

table arrow(key: Key) -> Direction? {
  :left or :char('h')  => :left
  :right or :char('l') => :right
  :up or :char('k')    => :up
  :down or :char('j')  => :down
  else                 => none
}

fn threading_action(key: Key) -> Action? {
  if arrow(key) is some(direction) { return :move_cursor(direction) }
  match key {
    :char('<') | :char(',') => :slide_bar(:left)
    :char('>') | :char('.') => :slide_bar(:right)
    :char('x') | :backspace | :delete => :remove_needle
    :enter | :tab => :start_sewing
    :char(letter) => :put_needle(try Thread.all.first_where(thread => thread.letter == letter))
    else => none
  }
}

fn sewing_action(key: Key) -> Action? {
  if arrow(key) is some(direction) { return :move_bar(direction) }
  match key {
    :char('c') | :char(' ') => :toggle_cut
    :char('u') | :backspace => :undo
    :char('r') => :redo
    :char('U') | :home => :undo_all
    :char('R') | :end => :redo_all
    :char('x') | :delete => :drop_step
    :tab => :rethread
    :char(digit) => :toggle_pause(try machine.NeedleIndex.of(Int(digit) - Int('1')))
    else => none
  }
}

// Whether README.md lists this key for moving the bar, pausing or cutting.
spec fn is_step_key(key: Key) -> Bool {
  key is :left | :right | :up | :down | :char('h' | 'j' | 'k' | 'l' | '1'..='6' | 'c' | ' ')
}

// Whether README.md says that this key drops a step, if there is one.
spec fn is_drop(state: App, key: Key) -> Bool {
  shows_work = not state.is_help_open and state.demo is none and state.list is none
  shows_work and state.game.phase is :sewing and key is :char('x') | :delete
}

pub fn press(edit state: App, key: Key) {
  // No key touches the work on another design.
  claim state.has_other_work_of(old state)

  // Moving between designs and looking at things lose no work, and earn nothing.
  claim if key is :char('n' | 'p' | ']' | '[' | 'v' | 't' | '?' | 'm' | 'B' | 'o') | :escape {
    state.has_work_of(old state)
  }

  claim if old state.is_help_open or old state.demo is not none or old state.list is not none {
    state.has_work_of(old state)
  }

  // Every change is marked for saving, and merely looking marks nothing.
  claim state.has_marked_changes_since(old state)

  // No key loses or raises the best cost.
  claim if (old state).best_on(old state.id) is some(earlier) {
    state.best_on(old state.id) is some(cost) and cost <= earlier
  }

  // No key changes the needles while the player is sewing.
  claim if old state.game.phase is :sewing {
    state.needles_on(old state.id) == (old state).needles_on(old state.id)
  }

  // While the player is sewing and can see their work, x and Delete take out the next step to redo.
  // They leave the needles, the cloth, the cost and the best alone, and say if there's no such
  // step.
  claim if is_drop(old state, key) {
    state.id == old state.id
      and state.game.tape.kept() == (old state.game.tape).kept_but_next()
      and state.game.has_sewing_of(old state.game)
      and (state.notice is none) == ((old state.game.tape.undone).size > 0)
  }

  // Only a new step or a drop changes the kept route, or starting to sew, which settles its pauses.
  claim if state.kept_route_on(old state.id) != (old state).kept_route_on(old state.id) {
    match old state.game.phase {
      :sewing => (is_step_key(key) or is_drop(old state, key)) and state.notice is none
      :threading => key is :enter | :tab
        and state.game.phase is :sewing
        and state.kept_route_on(old state.id) == (old state.game).settled_route()
    }
  }

  state.notice = none
  if state.is_help_open {
    state.is_help_open = false
    return
  }

  if state.list is not none { return browse(edit state, key) }

  match key {
    :char('n') => state.change_design(1)
    :char('p') => state.change_design(-1)
    :char(']') => state.change_level(1)
    :char('[') => state.change_level(-1)
    :char('v') => state.change_look()
    :char('t') => state.has_letters = not state.has_letters
    :char('?') => state.is_help_open = true
    :char('m') => state.toggle_demo(:machine)
    :char('B') => state.toggle_demo(:best)
    :char('o') => state.show_list()
    :escape => state.demo = none
    else => if edit state.demo is some(shown) {
      watch(edit shown, key)
    } else {
      play(edit state, key)
    }
  }
}

fn browse(edit state: App, key: Key) {
  edit list = state.list else return
  match key {
    :up | :char('k') => list.move(-1)
    :down | :char('j') => list.move(1)
    :page_up => list.move(-listing.screenful)
    :page_down => list.move(listing.screenful)
    :enter => if list.chosen() is some(id) { state.open(id) }
    :char('o') | :escape => state.list = none
    else => {}
  }
}

fn watch(edit shown: Demo, key: Key) {
  if arrow(key) == :right { shown.step_forward() }
  if arrow(key) == :left { shown.step_back() }
  if key is :char(' ') | :enter { shown.toggle_playing() }
}

fn play(edit state: App, key: Key) {
  action = match state.game.phase {
    :threading => threading_action(key)
    :sewing => sewing_action(key)
  }

  if action is some(chosen) { state.act(chosen) }
}
