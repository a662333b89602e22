// The name of a design, by which the player chooses it and its work is saved.
import ./level { Level }
import ./puzzle { DesignNumber }

pub data DesignId { level: Level, number: DesignNumber }

// Designs are listed by level, and then by number.
pub fn DesignId.rank(self) -> (Int, Int) { (Int(@level), @number) }
