// What a terminal sends for the keys that have no character of their own.
pub const up = "\x1b[A"
pub const down = "\x1b[B"
pub const right = "\x1b[C"
pub const left = "\x1b[D"
pub const shift_tab = "\x1b[Z"
pub const escape = "\x1b"
pub const backspace = "\x7f"
pub const delete = "\x1b[3~"
pub const ctrl_c = "\x03"
pub const ctrl_h = "\x08"
pub const ctrl_z = "\x1a"

pub fn pasted(text: Str) -> Text { "\x1b[200~{text}\x1b[201~" }
