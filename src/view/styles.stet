// Colors only repeat what words and signs already say, so the screen works without them.
import extra/tui { Style }

pub const plain = Style {}
pub const strong = Style { bold: true }
pub const muted = Style { dim: true }
pub const good = Style { color: :green }
pub const missing = Style { color: :yellow }
pub const flagged = Style { color: :red, bold: true }
pub const marked = Style { color: :cyan, bold: true }
