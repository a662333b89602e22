// The state of the whole program.
import ./game { Action, Game }
import ./level { Level }
import ./puzzle { DesignNumber, Puzzle }

pub data DesignId { level: Level, number: DesignNumber }

pub type App {
  pub readonly id: DesignId,
  pub readonly game: Game,
  // Why the last key was refused.
  pub notice: Text? = none,
}

pub fn App.new(id: DesignId) -> App { App { id, game: Game.new(Puzzle.new(id.level, id.number)) } }

pub fn App.act(edit self, action: Action) { @notice = @game.act(action) }
