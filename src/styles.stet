// The look of the game. Nothing is told by color alone.
import extra/tui { Color, Style }
import ./sources { Season, Source }

pub const plain = Style {}
pub const faint = Style { dim: true }
pub const strong = Style { bold: true }
pub const accent = Style { color: :yellow, bold: true }
pub const good = Style { color: :green, bold: true }
pub const bad = Style { color: :red, bold: true }

pub table season_color(season: Season) -> Color {
  :spring => :green
  :summer => :yellow
  :autumn => :magenta
  :winter => :cyan
}

pub fn name_color(name: Source) -> Color {
  if name is :season(season) { season_color(season) } else { :usual }
}
