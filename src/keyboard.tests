// What a terminal sends for each key that isn't a character, to write as in "4663{down}{enter}".
pub const enter = "\r"
pub const tab = "\t"
pub const escape = "\x1b"
pub const backspace = "\x7f"
pub const delete = "\x1b[3~"
pub const up = "\x1b[A"
pub const down = "\x1b[B"
pub const right = "\x1b[C"
pub const left = "\x1b[D"
pub const home = "\x1b[H"
pub const end = "\x1b[F"
pub const page_up = "\x1b[5~"
pub const page_down = "\x1b[6~"
pub const ctrl_c = "\x03"
pub const ctrl_h = "\x08"

// Returns what a terminal sends for a bracketed paste.
pub fn paste(text: Str) -> Text { "\x1b[200~{text}\x1b[201~" }
