// The styles of the screen. They use the terminal's own colors, so they suit light and dark themes.
import extra/tui { Style }
import ./lives { Role }

pub const plain = Style {}
pub const faint = Style { dim: true }
pub const strong = Style { bold: true }
pub const selected = Style { reverse: true, bold: true }
pub const bar = Style { reverse: true, dim: true }
pub const story = Style { color: :yellow, bold: true }
pub const chance = Style { color: :yellow }
pub const speech = Style { color: :yellow, italic: true }
pub const target = Style { color: :blue, bold: true }
pub const refusal = Style { color: :red }

pub const home = Style { color: :green }
pub const school = Style { color: :cyan }
pub const trade = Style { color: :magenta }

pub table of_role(role: Role) -> Style {
  :child or :householder or :lodger or :elder => home
  :pupil or :teacher                          => school
  :worker                                     => trade
}
