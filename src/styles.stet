// How each kind of thing looks. Results and expressions still stand out where there's no color.
import extra/tui { Style }

pub const result = Style { color: :yellow, bold: true }
pub const deleted = Style { strike: true, dim: true }
pub const expression = Style { color: :cyan, underline: true }
pub const counter = Style { color: :green }
pub const accent = Style { color: :cyan }
pub const muted = Style { dim: true }
pub const problem = Style { color: :red, bold: true }
