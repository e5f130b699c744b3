// What a terminal sends for the keys.

pub const up = "\x1b[A"
pub const down = "\x1b[B"
pub const left = "\x1b[D"
pub const right = "\x1b[C"
pub const home = "\x1b[H"
pub const end = "\x1b[F"
pub const page_up = "\x1b[5~"
pub const page_down = "\x1b[6~"

// Returns the code of each key but Ctrl-C, which main.tests covers.
pub fn every_key() -> List<Text> {
  List.filled_by(128, byte => "{Char(u8(byte))}").filter(key => key != "\x03")
    + [up, down, left, right, home, end, page_up, page_down, "\x1b[Z", "\x1b[3~", "\x1bOP", "é"]
}
