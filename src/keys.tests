// What a terminal sends for each key.
pub const up = "\x1b[A"
pub const down = "\x1b[B"
pub const right = "\x1b[C"
pub const left = "\x1b[D"
pub const word_left = "\x1bb"
pub const word_right = "\x1bf"
pub const home = "\x1b[H"
pub const end = "\x1b[F"
pub const page_up = "\x1b[5~"
pub const page_down = "\x1b[6~"
pub const backspace = "\x7f"
pub const delete = "\x1b[3~"
pub const shift_tab = "\x1b[Z"
pub const escape = "\x1b"
pub const ctrl_c = "\x03"
pub const ctrl_g = "\x07"
pub const ctrl_o = "\x0f"
pub const ctrl_q = "\x11"
pub const ctrl_r = "\x12"
pub const ctrl_s = "\x13"
pub const ctrl_u = "\x15"
pub const ctrl_w = "\x17"
pub const ctrl_z = "\x1a"

// This takes the focus from the ad to By accident.
pub const to_accidents = shift_tab.repeat(3)

pub fn pasted(text: Str) -> Text { "\x1b[200~{text}\x1b[201~" }
