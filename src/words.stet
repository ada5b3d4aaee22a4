// Where words begin and end in a command's output.

// Whether `at` isn't in the middle of a run of ASCII letters and digits.
pub fn is_edge(line: [u8], at: Size) -> Bool {
  at == 0
    or at == line.size
    or not is_alphanumeric(line[at - 1])
    or not is_alphanumeric(line[at])
    or ends_with_color_code(line[..at])
}

fn is_alphanumeric(byte: u8) -> Bool { byte.is_letter() or byte.is_digit() }

// A color code, such as ESC [ 1 ; 3 2 m, ends with a letter that isn't part of the next word.
fn ends_with_color_code(text: [u8]) -> Bool {
  code = text.strip_suffix("m") else return false
  bracket = code.find_last_where(byte => not byte.is_digit() and byte != ';') else return false
  code[..bracket + 1].ends_with([0x1b, '['])
}
