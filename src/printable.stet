// Makes folder names and commands' output safe to show in a terminal.
import codec
import shlex
import system

// Returns one line of output, with invalid bytes and control characters other than tabs escaped.
pub fn line(bytes: [u8]) -> Text {
  var text = "", at = 0
  while at < bytes.size {
    if bytes.decode_char(at) is some((char, size))
        and (char == '\t' or not char.is_unsafe_to_print()) {
      text.push_char(char)
      at += size
    } else {
      text.add("\\x{codec.hex([bytes[at]])}")
      at += 1
    }
  }

  text
}

// Returns a name as one word that can be pasted back into a shell.
pub fn word(name: Str) -> Text {
  if not name.char_list().any(char => char.is_unsafe_to_print()) { return shlex.quote(name) }
  "$'{codec.escape_bytes(system.raw_name_bytes(name))}'"
}

expect line("café\tok") == "café\tok"
expect line([0x1b, '[', '2', 'J', '\r', 0xff]) == `\x1b[2J\x0d\xff`
expect word("srv/api") == "srv/api" and word("old api") == "'old api'"
expect word("a\nb") == `$'a\nb'` and word(system.decode_file_name([0xff])) == `$'\xff'`
