// What a terminal sends for the keys that aren't characters.

pub const up = "\x1b[A"
pub const down = "\x1b[B"
pub const right = "\x1b[C"
pub const left = "\x1b[D"
pub const home = "\x1b[H"
pub const end = "\x1b[F"
pub const delete = "\x1b[3~"
pub const escape = "\x1b"
pub const enter = "\r"
pub const backspace = "\x7f"
pub const ctrl_c = "\x03"
pub const ctrl_k = "\x0b"
pub const ctrl_o = "\x0f"
pub const ctrl_r = "\x12"
pub const ctrl_s = "\x13"

pub fn pasted(text: Str) -> Text { "\x1b[200~{text}\x1b[201~" }
