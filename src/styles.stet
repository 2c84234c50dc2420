// The screen's colors. Whatever a color says is also said in words or by a mark.
import extra/tui { Style }

pub const strong = Style { bold: true }
pub const muted = Style { dim: true }
pub const good = Style { color: :green }
pub const warning = Style { color: :yellow }
pub const bad = Style { color: :red, bold: true }
pub const accent = Style { color: :cyan }
