// The styles that several parts of the screen share.
import extra/tui { Style }

pub const muted = Style { dim: true }
pub const bold = Style { bold: true }
pub const warning = Style { color: :red, bold: true }
