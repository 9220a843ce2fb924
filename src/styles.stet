// The styles that the search screen and the opened offer share.
import extra/tui { Style }

pub const heading = Style { bold: true }
pub const warning = Style { color: :yellow }
pub const muted = Style { dim: true }
