// Replaces the parts of a target's output that are expected to vary, so that outputs can be
// compared.
import system
import ./pattern { Pattern, Search }
import ./target { Target }
import ./words

// In masked output, this byte comes before each placeholder, and is doubled where the command
// printed it. So a command that prints "{name}" isn't taken for one that printed its name.
const marker: u8 = 0xff

// A longer match isn't masked, so that a line of any size can be masked in bounded memory.
pub const max_match_bytes = 1 << 20

// How many bytes before a position, and from it on, decide what's masked there. The end of a number
// depends on the two after it, as in "1.5".
pub const look_behind = words.max_escape_bytes
pub const look_ahead = max_match_bytes + 2

// Something that stands for the target, and the placeholder that replaces it.
data Spelling { bytes: List<u8>, placeholder: List<u8> }

// Masks the output of one target.
pub type Masker { patterns: List<Pattern>, spellings: List<Spelling> }

// A part of a line that runs up to `end`, and what replaces it.
data Found { end: Size, replacement: List<u8> }

pub fn Masker.new(target: Target, patterns: [Pattern] = []) -> Masker {
  Masker {
    patterns,
    spellings: [spelling(target.real_path, "path"), spelling(target.name, "name")],
  }
}

fn spelling(text: Str, name: Str) -> Spelling {
  Spelling { bytes: system.raw_name_bytes(text), placeholder: placeholder(name) }
}

// The masked form of a part of a line, and where in the line that part ends.
pub data Masked { bytes: List<u8>, end: Size }

// Masks a line from `start` up to `stop`, or on to the end of a match that spans `stop`. The line
// doesn't include its newline.
pub fn Masker.mask_part(self, line: [u8], start: Size, stop: Size) -> Masked {
  require start <= stop <= line.size

  var searches = List<Search>()
  for pattern in @patterns { searches.push(pattern.search(line)) }

  var masked = List<u8>(), at = start
  while at < stop {
    if @longest_match(edit searches, line, at) is some(found) {
      masked.extend(found.replacement)
      at = found.end
    } else {
      add_literal(edit masked, line[at])
      at += 1
    }
  }

  Masked { bytes: masked, end: at }
}

// Patterns come first in a tie, so that the user can keep a word from being taken for a name.
fn Masker.longest_match(self, edit searches: List<Search>, line: [u8], at: Size) -> Found? {
  var best: Found? = none
  for index, pattern in @patterns {
    if searches[index].match_at(at) is some(end)
        and (best?.end else at) < end <= at + max_match_bytes {
      best = Found { end, replacement: replacement_for(pattern) }
    }
  }

  for each in @spellings {
    end = at + each.bytes.size
    if end > (best?.end else at)
        and line[at..].starts_with(each.bytes)
        and words.is_edge(line, at)
        and words.is_edge(line, end) {
      best = Found { end, replacement: each.placeholder }
    }
  }

  best
}

// A match keeps its ordinary text, and loses only what was in its holes.
fn replacement_for(pattern: Pattern) -> List<u8> {
  var masked = List<u8>()
  for piece in pattern.pieces {
    match piece {
      :literal(bytes) => for byte in bytes { add_literal(edit masked, byte) }
      :hole(hole) => masked.extend(placeholder(hole.name))
    }
  }

  masked
}

fn add_literal(edit masked: List<u8>, byte: u8) {
  if byte == marker { masked.push(marker) }
  masked.push(byte)
}

pub fn placeholder(name: Str) -> List<u8> { concat([[marker], "\{{name}}"]) }

// Returns masked output as it's shown to the user.
pub fn without_markers(masked: [u8]) -> List<u8> {
  var shown = List<u8>(), follows_marker = false
  for byte in masked {
    follows_marker = byte == marker and not follows_marker
    if not follows_marker { shown.push(byte) }
  }

  shown
}
