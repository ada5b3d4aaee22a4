// Replaces the parts of a target's output that are expected to vary, so that outputs can be
// compared.
import system
import ./target { Target, last_part }

// In masked output, this byte comes before each placeholder, and is doubled where the command
// printed it. So a command that prints "{name}" isn't taken for one that printed its name.
const marker: u8 = 0xff

// Something that stands for the target, and the placeholder that replaces it.
data Spelling { bytes: List<u8>, placeholder: Text }

// Masks the output of one target.
pub type Masker { spellings: List<Spelling> }

// A part of a line that runs up to `end`, and what replaces it.
data Found { end: Size, replacement: List<u8> }

pub fn Masker.new(target: Target) -> Masker {
  // If the target is a link, its command may also print the name of the folder that it leads to.
  Masker {
    spellings: [
      spelling(target.real_path, "path"),
      spelling(target.name, "name"),
      spelling(last_part(target.real_path), "name"),
    ],
  }
}

fn spelling(text: Str, placeholder: Str) -> Spelling {
  Spelling { bytes: system.raw_name_bytes(text), placeholder }
}

// Returns the masked form of a line, which doesn't include its newline.
pub fn Masker.mask(self, line: [u8]) -> List<u8> {
  var masked = List<u8>(), at = 0
  while at < line.size {
    if @longest_match(line, at) is some(found) {
      masked.extend(found.replacement)
      at = found.end
    } else {
      add_literal(edit masked, line[at])
      at += 1
    }
  }

  masked
}

fn Masker.longest_match(self, line: [u8], at: Size) -> Found? {
  var best: Found? = none
  for each in @spellings {
    end = at + each.bytes.size
    if end > (best?.end else at)
        and line[at..].starts_with(each.bytes)
        and is_word_edge(line, at)
        and is_word_edge(line, end) {
      var replacement = List<u8>()
      add_placeholder(edit replacement, each.placeholder)
      best = Found { end, replacement }
    }
  }

  best
}

// Whether `at` isn't in the middle of a run of ASCII letters and digits.
fn is_word_edge(line: [u8], at: Size) -> Bool {
  at == 0
    or at == line.size
    or not is_alphanumeric(line[at - 1])
    or not is_alphanumeric(line[at])
    or ends_with_color_code(line[..at])
}

fn is_alphanumeric(byte: u8) -> Bool { byte.is_letter() or byte.is_digit() }

// A color code, such as ESC [ 1 ; 3 2 m, ends with a letter that isn't part of the next word.
fn ends_with_color_code(text: [u8]) -> Bool {
  code = text.strip_suffix("m") else return false
  bracket = code.find_last_where(byte => not byte.is_digit() and byte != ';') else return false
  code[..bracket + 1].ends_with([0x1b, '['])
}

fn add_literal(edit masked: List<u8>, byte: u8) {
  if byte == marker { masked.push(marker) }
  masked.push(byte)
}

fn add_placeholder(edit masked: List<u8>, name: Str) {
  masked.push(marker)
  masked.extend("\{{name}}")
}

// Returns masked output as it's shown to the user.
pub fn without_markers(masked: [u8]) -> List<u8> {
  var shown = List<u8>(), follows_marker = false
  for byte in masked {
    follows_marker = byte == marker and not follows_marker
    if not follows_marker { shown.push(byte) }
  }

  shown
}
