// What a terminal sends for each key. Only Enter has no name here: it comes between most cells, so
// the tests write it in their text, as in "Door\r720\r400".

pub const up = "\x1b[A"
pub const down = "\x1b[B"
pub const right = "\x1b[C"
pub const left = "\x1b[D"
pub const page_up = "\x1b[5~"
pub const page_down = "\x1b[6~"
pub const home = "\x1b[H"
pub const end = "\x1b[F"
pub const shift_tab = "\x1b[Z"
pub const backspace = "\x7f"
pub const escape = "\x1b"
pub const f5 = "\x1b[15~"

pub const ctrl_c = "\x03"
pub const ctrl_d = "\x04"
pub const ctrl_k = "\x0b"
pub const ctrl_p = "\x10"
pub const ctrl_q = "\x11"
pub const ctrl_r = "\x12"
pub const ctrl_t = "\x14"
pub const ctrl_z = "\x1a"

pub fn pasted(text: Str) -> Text { "\x1b[200~{text}\x1b[201~" }
