// The patterns that declare variable parts, such as "took {number}ms".
import bytes { Bytes }
import system
import ./words

pub type Hole = number | hex | word | text

// Whether the byte at `at` can be part of this hole.
fn Hole.accepts(self, line: [u8], at: Size) -> Bool {
  byte = line[at]
  match self {
    :number => byte.is_digit() or (byte == '.' and is_between_digits(line, at))
    :hex => byte.to_digit(16) is not none
    :word => not byte.is_space()
    :text => true
  }
}

fn is_between_digits(line: [u8], at: Size) -> Bool {
  0 < at < line.size - 1 and line[at - 1].is_digit() and line[at + 1].is_digit()
}

pub type Piece = literal(List<u8>) | hole(Hole)

pub type Pattern { pub readonly pieces: List<Piece> } where pieces.size > 0
pub Pattern is Bytes

pub table Mistake | message: LogLine {
  empty           | "a --mask can't be empty"
  has_newline     | "a --mask can't span lines"
  unknown_hole    | `the holes in a --mask are {number}, {hex}, {word} and {text}`
  adjacent_holes  | "two holes in a --mask need some text between them"
}

// A brace is ordinary text, as in JSON, unless it encloses a run of letters.
pub fn Pattern.parse(text: Str) -> Pattern {
  if text.is_empty() { fail Mistake.empty }
  if text.has('\n') { fail Mistake.has_newline }

  var pieces = List<Piece>(), literal_start = 0
  for at, byte in text.bytes {
    if byte != '{' { continue }
    (name, some(_)) = text[at + 1..].cut('}') else continue
    if name.is_empty() or not name.bytes.all(each => each.is_letter()) { continue }

    hole = Hole.from_name(name) else fail Mistake.unknown_hole
    add_literal(edit pieces, text[literal_start..at])
    if pieces.last() is some(:hole(_)) { fail Mistake.adjacent_holes }
    pieces.push(:hole(hole))
    literal_start = at + name.size + 2
  }

  add_literal(edit pieces, text[literal_start..])
  Pattern { pieces }
}

fn add_literal(edit pieces: List<Piece>, text: Str) {
  if not text.is_empty() { pieces.push(:literal(system.raw_name_bytes(text))) }
}

// Tries one pattern at each position of one line, from left to right.
pub type Search {
  pattern: read Pattern,
  line: [u8],
  // Where each piece's hole ended when it was last tried. A later try resumes from there, which
  // keeps a long line from taking quadratic time.
  hole_ends: List<Size>,
}

pub fn Pattern.search(self, line: [u8]) -> Search {
  Search { pattern: self, line, hole_ends: List.filled(@pieces.size, 0) }
}

// Returns the end of the match that begins at `start`, which mustn't be less than in the last call.
pub fn Search.match_at(edit self, start: Size) -> Size? {
  pieces = @pattern.pieces
  if not can_split(pieces[0], @line, start) { return none }

  var at = start
  for index, piece in pieces {
    match piece {
      :literal(bytes) => {
        if not @line[at..].starts_with(bytes) { return none }
        at += bytes.size
      }
      :hole(hole) => {
        if at == @line.size or not hole.accepts(@line, at) { return none }
        at = hole_end(hole, pieces.get(index + 1), @line, max(at + 1, @hole_ends[index]))
        @hole_ends[index] = at
      }
    }
  }

  if can_split(pieces[pieces.size - 1], @line, at) { at } else { none }
}

// A match can begin or end inside a word only with a number, as in "12ms".
fn can_split(outermost: Piece, line: [u8], at: Size) -> Bool {
  outermost is :hole(:number) or words.is_edge(line, at)
}

// A hole ends where the text that follows it first appears, or else where it can't go on.
fn hole_end(hole: Hole, next: read Piece?, line: [u8], from: Size) -> Size {
  var at = from
  while at < line.size and hole.accepts(line, at) {
    if next is some(:literal(bytes)) and line[at..].starts_with(bytes) { break }
    at += 1
  }

  at
}
