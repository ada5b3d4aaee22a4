// A slow, plain model of masking, for src/mask.tests. It's written from NOTES.md and README.md, and
// uses none of the program's code.

// Lines and patterns are made of a few symbols, so that they often match.
pub table Symbol | bytes: [u8] {
  digit          | "1"
  hex_letter     | "a"
  letter         | "m"
  dot            | "."
  space          | " "
  tab            | "\t"
  name           | "db"
  folder_name    | "db-2"
  path           | "/srv/db-2"
  color          | "\u{1b}[1;32m"
  invalid        | [0xff]
}

// The target is a link named db, which leads to /srv/db-2. That folder's name is ordinary text.
const spellings: [(Symbol, Str); 2] = [(:path, "path"), (:name, "name")]

pub type Kind = number | hex | word | text

// A pattern is its parts in order. Each is a symbol, with or without a hole before it.
pub data Shape { parts: Parts, last_hole: Kind? }
pub type Parts = List<Part> where it.size <= 2
pub data Part { hole: Kind?, symbol: Symbol }

// Returns the pattern as the user writes it, or with each hole filled in.
pub fn Shape.written(self, filling: Symbol? = none) -> List<u8> {
  var bytes = List<u8>()
  for part in @parts {
    if part.hole is some(kind) { bytes.extend(filling?.bytes else "\{{kind.name}}".bytes) }
    bytes.extend(part.symbol.bytes)
  }

  if @last_hole is some(kind) { bytes.extend(filling?.bytes else "\{{kind.name}}".bytes) }
  bytes
}

// Where the match that begins at `start` ends.
fn Shape.match_end(self, line: [u8], start: Int) -> Int? {
  var at = start
  for index, part in @parts {
    if part.hole is some(kind) { at = try hole_end(kind, line, at, @text_from(index)) }
    if not line[at..].starts_with(part.symbol.bytes) { return none }
    at += part.symbol.bytes.size
  }

  if @last_hole is some(kind) { at = try hole_end(kind, line, at, []) }
  first_hole = if @parts.is_empty() { @last_hole } else { @parts[0].hole }
  if first_hole is not some(:number) and is_inside_word(line, start) { return none }
  if @last_hole is not some(:number) and is_inside_word(line, at) { return none }
  at
}

// The ordinary text from this part up to the next hole.
fn Shape.text_from(self, index: Int) -> List<u8> {
  var text: List<u8> = copy @parts[index].symbol.bytes
  for part in @parts[index + 1..] {
    if part.hole is not none { break }
    text.extend(part.symbol.bytes)
  }

  text
}

fn hole_end(kind: Kind, line: [u8], start: Int, text_after: [u8]) -> Int? {
  if not fits(kind, line, start) { return none }
  var end = start + 1
  while fits(kind, line, end)
      and (text_after.is_empty() or not line[end..].starts_with(text_after)) {
    end += 1
  }

  end
}

fn fits(kind: Kind, line: [u8], at: Int) -> Bool {
  byte = line.get(at) else return false
  match kind {
    :number => byte is '0'..='9'
      or (byte == '.'
        and line.get(at - 1) is some('0'..='9')
        and line.get(at + 1) is some('0'..='9'))
    :hex => byte is '0'..='9' | 'a'..='f' | 'A'..='F'
    :word => byte is not ' ' | '\t'
    :text => true
  }
}

fn is_inside_word(line: [u8], at: Int) -> Bool {
  [at - 1, at].all(each => line.get(each) is some('0'..='9' | 'a'..='z' | 'A'..='Z'))
    and not line[..at].ends_with(Symbol.color.bytes)
}

// A byte that the command printed, or the name of a placeholder.
pub type Item = printed(u8) | placeholder(Text)

fn printed(bytes: [u8]) -> List<Item> { bytes.map(byte => Item.printed(byte)) }

fn Shape.masked(self) -> List<Item> {
  var items = List<Item>()
  for part in @parts {
    if part.hole is some(kind) { items.push(:placeholder(kind.name)) }
    items.extend(printed(part.symbol.bytes))
  }

  if @last_hole is some(kind) { items.push(:placeholder(kind.name)) }
  items
}

// The leftmost match wins, then the longest, and then the earliest pattern, with names last.
pub fn masked(line: [u8], shapes: [Shape]) -> List<Item> {
  var items = List<Item>(), at = 0
  while at < line.size {
    var matches = List<(Int, List<Item>)>()
    for shape in shapes {
      if shape.match_end(line, at) is some(end) { matches.push((end, shape.masked())) }
    }

    for (symbol, name) in spellings {
      as_shape = Shape { parts: [Part { hole: none, symbol }], last_hole: none }
      if as_shape.match_end(line, at) is some(end) { matches.push((end, [:placeholder(name)])) }
    }

    matches.push((at + 1, [:printed(line[at])]))
    longest = matches.map(each => each.0).max() else at + 1
    items.extend(matches.filter(each => each.0 == longest)[0].1)
    at = longest
  }

  items
}
