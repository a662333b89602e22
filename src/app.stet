// The state of the whole program.
import ./bar { Needle }
import ./demo { Demo, Subject }
import ./design_id { DesignId }
import ./game { Action, Game }
import ./level { Level }
import ./listing { Entry, Listing }
import ./machine { Machine, Step }
import ./puzzle { Puzzle }
import ./trouble { Warnings }
import ./work { Work }

// What's drawn on the cloth.
pub type Look = both | design | stitches

pub type App {
  pub readonly id: DesignId,
  pub readonly game: Game,
  // The other designs that the player has started, as they were left. They're frozen because the
  // whole state is copied at each key.
  shelf: Map<DesignId, Frozen<Game>> = Map(),
  // The designs whose work has changed since it was last taken to be saved.
  changed: Set<DesignId> = Set(),
  // While this is there, it's shown in place of the player's own work.
  pub demo: Demo? = none,
  // While this is there, it covers the cloth.
  pub list: Listing? = none,
  pub readonly look: Look = :both,
  pub has_letters: Bool = false,
  // Whether the terminal has only 16 colors.
  pub has_few_colors: Bool = false,
  pub is_help_open: Bool = false,
  // Whether the view was ended by Ctrl-Z.
  pub wants_to_suspend: Bool = false,
  // Why the last key was refused, or what it dropped.
  pub notice: Text? = none,
  pub warnings: Warnings = Warnings.new(),
}
  claim not @shelf.has(@id)

  // Each game has the design that its level and number name.
  claim identical(@game.puzzle, Puzzle.new(@id.level, @id.number))
  claim every id, game in @shelf { identical(game.puzzle, Puzzle.new(id.level, id.number)) }

  // No finished cloth is waiting to be counted, so only sewing can earn a best.
  claim @game.has_counted_cloth() and every _, game in @shelf { game.has_counted_cloth() }

// The player's work on a design, whether it's the open one or not.
spec fn App.work_on(self, id: DesignId) -> Game? {
  found = if id == @id { some(@game) } else { some((try @shelf.get(id)).value) }
  if found is some(game) and game.has_work() { found } else { none }
}

pub spec fn App.needles_on(self, id: DesignId) -> [Needle] {
  if @work_on(id) is some(game) { game.tape.machine.bar.needles } else { [] }
}

pub spec fn App.kept_route_on(self, id: DesignId) -> [Step] {
  if @work_on(id) is some(game) { game.tape.kept() } else { [] }
}

pub spec fn App.best_on(self, id: DesignId) -> Int? { (try @work_on(id)).best() }

// Whether the work on every design is just as it was in `before`.
pub spec fn App.has_work_of(self, before: App) -> Bool {
  every id: DesignId { identical(@work_on(id), before.work_on(id)) }
}

// The same, but for the design that was open.
pub spec fn App.has_other_work_of(self, before: App) -> Bool {
  every id: DesignId {
    id == before.id or identical(@work_on(id), before.work_on(id))
  }
}

// Whether just the designs whose work differs from that in `before` have been marked for saving.
pub spec fn App.has_marked_changes_since(self, before: App) -> Bool {
  every id: DesignId {
    @changed.has(id) == (before.changed.has(id) or @work_on(id) != before.work_on(id))
  }
}

fn new_game(id: DesignId) -> Game { Game.new(Puzzle.new(id.level, id.number)) }

// Opens a design, with the work that's `saved` on it and on the others.
pub fn App.new(id: DesignId, saved: [Work] = []) -> App {
  var shelf = Map<DesignId, Frozen<Game>>()
  for work in saved {
    invariant every other, kept in shelf {
      identical(kept.puzzle, Puzzle.new(other.level, other.number)) and kept.has_counted_cloth()
    }

    if work.game.is_started() { shelf[work.id] = work.game }
  }

  game = shelf.swap_remove(id)?.value else new_game(id)
  App { id, game, shelf }
}

// Returns what's to be saved. That includes a design whose work is now gone.
pub fn App.take_changes(edit self) -> List<Work> {
  claim @has_work_of(old self)
  claim every id: DesignId { (old @changed).has(id) == result.any(work => work.id == id) }
  claim every work in result {
    if @work_on(work.id) is some(game) {
      identical(work.game.value, game)
    } else {
      not work.game.has_work()
    }
  }

  replace(edit @changed, Set()).map(id => {
    Work.new(id, if id == @id { @game } else { @shelf.get(id)?.value else new_game(id) })
  })
}

pub fn App.act(edit self, action: Action) {
  claim @id == old @id and @has_other_work_of(old self)
  claim @has_marked_changes_since(old self)

  // The player is told if starting to sew has dropped a step, and only then.
  claim if action is :start_sewing and @game.tape.machine.bar.needles.size > 0 {
    (@notice is not none) == (@game.tape.kept().size < (old @game.tape).kept().size)
  }

  before = copy @game
  @notice = @game.act(action)
  if @game != before and (before.is_started() or @game.is_started()) { @changed.add(@id) }
  if action is :start_sewing and @game.tape.size() < before.tape.size() {
    @notice = "A needle is gone, so its pauses were dropped from your kept route."
  }
}

pub fn App.change_look(edit self) { @look = Look.all[(Int(@look) + 1) % Look.all.size] }

pub fn App.shows_cloth(self) -> Bool { not @is_help_open and @list is none }

spec fn App.try_for(self, subject: Subject) -> Machine? {
  if subject is :machine { @game.puzzle.solution } else { @game.best_try }
}

pub fn App.toggle_demo(edit self, subject: Subject) {
  // Unless that's shown already, it shows the hidden route, or the best try if there is one.
  claim if old @demo?.subject != subject and @try_for(subject) is some(made) {
    @demo is some(shown) and shown.tape.machine.bar == made.bar and shown.tape.kept() == made.route
  }

  if @demo?.subject == subject {
    @demo = none
  } else if subject is :machine {
    @demo = Demo.new(subject, @game.puzzle.solution)
  } else if @game.best_try is some(made) {
    @demo = Demo.new(subject, made)
  } else {
    @notice = "There's no best yet, since you haven't finished this design."
  }
}

pub fn App.change_design(edit self, offset: Int) {
  if @id.number.checked_add(offset) is some(number) and number >= 1 {
    @open(DesignId { ..@id, number })
  } else {
    @notice = "There are no more designs that way."
  }
}

pub fn App.change_level(edit self, offset: Int) {
  if Level.all.get(Int(@id.level) + offset) is some(level) {
    @open(DesignId { ..@id, level })
  } else {
    @notice = "There are no more levels that way."
  }
}

pub fn App.show_list(edit self) {
  // The list has just the designs with work, each with its own best cost and the machine's.
  claim @list is some(shown) and every entry: Entry {
    shown.entries.has(entry)
      == (@work_on(entry.id) is some(game) and identical(entry, entry_for(entry.id, game)))
  }

  var entries =
    @shelf.filter_map((id, game) => if game.is_started() { entry_for(id, game) } else { none })
  if @game.is_started() { entries.push(entry_for(@id, @game)) }
  @list = Listing.new(entries, @id)
}

fn entry_for(id: DesignId, game: Game) -> Entry {
  Entry { id, best: game.best(), par: game.puzzle.par() }
}

pub fn App.open(edit self, id: DesignId) {
  claim @id == id and @has_work_of(old self)

  if @game.is_started() { @shelf[@id] = Frozen.of(@game) }
  @game = @shelf.swap_remove(id)?.value else new_game(id)
  @id = id
  @demo = none
  @list = none
  @warnings.dismiss()
}
