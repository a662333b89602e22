// The styles of the text around the cloth.
import extra/tui { Style }

pub const plain = Style {}
pub const faint = Style { dim: true }
pub const strong = Style { bold: true }
pub const good = Style { color: :green, bold: true }
pub const aside = Style { color: :cyan, bold: true }
pub const warning = Style { color: :red, bold: true }
