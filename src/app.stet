// The state of the whole program.
import ./demo { Demo }
import ./game { Action, Game }
import ./level { Level }
import ./puzzle { DesignNumber, Puzzle }

pub data DesignId { level: Level, number: DesignNumber }

// What's drawn on the cloth.
pub type Look = both | design | stitches

pub type App {
  pub readonly id: DesignId,
  pub readonly game: Game,
  // The other designs that the player has started, as they were left.
  shelf: Map<DesignId, Game> = Map(),
  // While this is there, it's shown in place of the player's own work.
  pub demo: Demo? = none,
  pub readonly look: Look = :both,
  pub has_letters: Bool = false,
  pub is_help_open: Bool = false,
  // Why the last key was refused.
  pub notice: Text? = none,
}

fn DesignId.new_game(self) -> Game { Game.new(Puzzle.new(@level, @number)) }

pub fn App.new(id: DesignId) -> App { App { id, game: id.new_game() } }

pub fn App.act(edit self, action: Action) { @notice = @game.act(action) }

pub fn App.change_look(edit self) { @look = Look.all[(Int(@look) + 1) % Look.all.size] }

pub fn App.toggle_demo(edit self) {
  @demo = if @demo is none { Demo.new(@game.puzzle) } else { none }
}

pub fn App.change_design(edit self, offset: Int) {
  if @id.number.checked_add(offset) is some(number) and number >= 1 {
    @open(DesignId { ..@id, number })
  } else {
    @notice = "There are no more designs that way."
  }
}

pub fn App.change_level(edit self, offset: Int) {
  if Level.all.get(Int(@id.level) + offset) is some(level) {
    @open(DesignId { ..@id, level })
  } else {
    @notice = "There are no more levels that way."
  }
}

fn App.open(edit self, id: DesignId) {
  if @game.is_started() { @shelf[@id] = @game }
  @game = @shelf.swap_remove(id) else id.new_game()
  @id = id
  @demo = none
}
