// Where words begin and end in a command's output.

const escape: u8 = 0x1b

// How far `is_edge` looks back. The longest real sequences, which set three 24-bit colors, take
// about half of this. With no limit, a long line could take quadratic time.
pub const max_escape_bytes = 128

// Whether `at` isn't in the middle of a run of ASCII letters and digits.
pub fn is_edge(line: [u8], at: Size) -> Bool {
  at == 0
    or at == line.size
    or not is_alphanumeric(line[at - 1])
    or not is_alphanumeric(line[at])
    or ends_with_escape(line[..at].last_items(max_escape_bytes))
}

fn is_alphanumeric(byte: u8) -> Bool { byte.is_letter() or byte.is_digit() }

// An escape sequence, such as ESC [ 1 ; 3 2 m or ESC ( B, may end with a letter or a digit that
// isn't part of the next word. `text` ends with a letter or a digit.
fn ends_with_escape(text: [u8]) -> Bool {
  start = without_trailing(text[..text.size - 1], byte => byte is ' '..='/')
  if start.ends_with([escape]) { return true }
  text[text.size - 1].is_letter()
    and without_trailing(start, byte => byte is '0'..='?').ends_with([escape, '['])
}

fn without_trailing(text: [u8], is_dropped: fn(u8) -> Bool) -> [u8] {
  last_kept = text.find_last_where(byte => not is_dropped(byte)) else return []
  text[..last_kept + 1]
}
