// What a terminal sends for each key that the tests press.
pub const undo = "\x1a"
pub const redo = "\x19"
pub const rolls_key = "\x12"
pub const tables_key = "\x14"
pub const export_key = "\x05"
pub const aside_key = "\x0b"
pub const again_key = "\x04"
pub const quit_key = "\x11"
pub const interrupt_key = "\x03"
pub const escape = "\x1b"

pub const backspace = "\x7f"
pub const delete = "\x1b[3~"
pub const delete_word = "\x17"

pub const up = "\x1b[A"
pub const down = "\x1b[B"
pub const left = "\x1b[D"
pub const right = "\x1b[C"
pub const word_left = "\x1b[1;5D"
pub const home = "\x1b[H"
pub const end = "\x1b[F"
pub const story_start = "\x1b[1;5H"
pub const story_end = "\x1b[1;5F"

pub fn pasted(text: Str) -> Text { "\x1b[200~{text}\x1b[201~" }
