// The styles that the pages share.
import extra/tui { Style }
import ./findings { Level }

pub const plain = Style {}
pub const muted = Style { dim: true }
pub const strong = Style { bold: true }
pub const accent = Style { color: :cyan, bold: true }

pub table for_level(level: Level) -> Style {
  :fine    => Style { color: :green }
  :caution => Style { color: :yellow, bold: true }
  :danger  => Style { color: :red, bold: true }
}
