import ./mask_model { Item, Shape, Symbol }

fn masker_for(name: Str, real_path: Str, patterns: [Str] = []) -> Masker {
  Masker.new(
    Target { label: name, folder: "unused", name, real_path },
    patterns.map(text => Pattern.parse(text)),
  )
}

fn Masker.mask(self, line: [u8]) -> List<u8> { @mask_part(line, 0, line.size).bytes }

fn masked(line: Str, name: Str = "svc-1", patterns: [Str] = []) -> Text {
  without_markers(masker_for(name, "/srv/{name}", patterns).mask(line)).utf8_lossy()
}

test "the name and the path are masked wherever they appear" {
  expect masked("svc-1: wrote /srv/svc-1/svc-1.log") == `{name}: wrote {path}/{name}.log`
  expect masked("‘svc-1’ svc-1_old") == `‘{name}’ {name}_old`
}

test "a name isn't masked inside a longer word" {
  expect masked("svc-10 in /srv/svc-12") == "svc-10 in /srv/svc-12"
  expect masked("a rapid api", name: "api") == `a rapid {name}`
}

test "a name in color is masked" {
  expect masked("\u{1b}[1;32msvc-1\u{1b}[m") == "\u{1b}[1;32m\{name}\u{1b}[m"
  expect masked("[32msvc-1") == "[32msvc-1"
}

test "a name that grep has colored is masked" {
  expect masked("\u{1b}[01;31m\u{1b}[Ksvc-1\u{1b}[m\u{1b}[K up")
    == "\u{1b}[01;31m\u{1b}[K\{name}\u{1b}[m\u{1b}[K up"
}

// An escape sequence, by the grammar of ECMA-48 and ECMA-35.
type Escape =
  | control(Parameters, Intermediate?, Final)  // such as ESC [ 2 K, which erases the line
  | plain(Intermediate?, PlainFinal)           // such as ESC ( B, which `tput sgr0` prints

type Parameters = List<Parameter> where it.size <= 100
type Parameter = u8 where '0' <= it <= '?'
type Intermediate = u8 where ' ' <= it <= '/'
type Final = u8 where '@' <= it <= '~'
type PlainFinal = u8 where '0' <= it <= '~'

fn Escape.written(self) -> Text {
  var bytes: List<u8> = [0x1b]
  if self is :control(parameters, _, _) { bytes.extend(concat(["[", parameters])) }
  (intermediate, last): (Intermediate?, u8) = match self {
    :control(_, between, byte) => (between, byte)
    :plain(between, byte) => (between, byte)
  }

  if intermediate is some(byte) { bytes.push(byte) }
  bytes.push(last)
  bytes.utf8_lossy()
}

test "no escape sequence hides the name or the pattern that follows it" (escape: Escape) {
  code = escape.written()
  expect masked("ok{code}svc-1 {code}pid 7", patterns: [`pid {number}`])
    == "ok{code}\{name} {code}pid \{number}"
  expect masked("{code}mysvc-1") == "{code}mysvc-1"
}

test "a link's name and its real path are masked, but its folder's name isn't" {
  expect without_markers(masker_for("api", "/srv/v2").mask("api /srv/v2 v2")) == `{name} {path} v2`
}

test "a placeholder that's printed isn't taken for the name" {
  masker = masker_for("api", "/srv/api")
  expect masker.mask(`{name}`) != masker.mask("api")
  expect masker.mask(concat([[0xff], `{name}`])) != masker.mask("api")
}

test "a pattern masks its holes, and only where its text matches" {
  expect masked("svc-1 took 12ms for 3 rapid 7 pid 7", patterns: [
    `took {number}ms`,
    `pid {number}`,
  ]) == `{name} took {number}ms for 3 rapid 7 pid {number}`
}

test "the longest match wins" {
  expect masked("12-api has 12", name: "12-api", patterns: [`{number}`]) == `{name} has {number}`
  expect masked("1:2", patterns: [`{number}`, `{number}:{hex}`]) == `{number}:{hex}`
}

test "a pattern with no holes keeps a word from being taken for the name" {
  expect masked("db: connected to db", name: "db", patterns: ["to db"]) == `{name}: connected to db`
}

type Piece = name | path | part_of_path(u8) | space | marker | byte(u8)

// So no two outputs are folded unless they differ only in those.
test "putting the name and the path back gives the original" (pieces: List<Piece>) {
  path = each("/srv/api", "/srv/api/releases/1.4.2", "/srv/blue")
  parts = path.split('/').list()
  var line = List<u8>()
  for piece in pieces {
    match piece {
      :name => line.extend("api")
      :path => line.extend(path)
      :part_of_path(pick) => line.extend(parts[Int(pick) % parts.size])
      :space => line.push(' ')
      :marker => line.push(0xff)
      :byte(byte) => line.push(byte)
    }
  }

  shown = without_markers(masker_for("api", path).mask(line))
  expect shown.replace(`{path}`, path).replace(`{name}`, "api") == line
}

type Shapes = List<Shape> where it.size <= 3

// A line has loose symbols, and copies of the patterns with their holes filled in.
type Fragment = loose(Symbol) | filled(pattern: u8, filling: Symbol)

// Returns the bytes that stand for these items in masked output. No two lists have the same bytes.
fn encoded(items: [Item]) -> List<u8> {
  var bytes = List<u8>()
  for item in items {
    match item {
      :printed(0xff) => bytes.extend([0xff, 0xff])
      :printed(byte) => bytes.push(byte)
      :placeholder(name) => bytes.extend(concat([[0xff], "\{{name}}"]))
    }
  }

  bytes
}

test "masking matches a simple model" (drawn: Shapes, fragments: List<Fragment>) {
  shapes = drawn.filter(shape => not shape.written().is_empty())
  var line = List<u8>()
  for fragment in fragments {
    match fragment {
      :loose(symbol) => line.extend(symbol.bytes)
      :filled(index, filling) => if not shapes.is_empty() {
        line.extend(shapes[Int(index) % shapes.size].written(filling))
      }
    }
  }

  patterns = shapes.map(shape => system.decode_file_name(shape.written()))
  expect masker_for("db", "/srv/db-2", patterns).mask(line)
    == encoded(mask_model.masked(line, shapes))
}

test "a long number doesn't hold up a pattern that ends with a letter" {
  line = "1".repeat(1_000_000) + "ms"
  expect masked(line, patterns: [`{number}m`]) == line
}

// If the time grew with the square of the line's size, this would run out of steps.
test "a long line is masked quickly, even if a match fails late from every position" {
  hole = each("number", "hex", "word", "text")
  filling = each("1", "1;", "1.", "a ", "-")
  pattern = each("\{{hole}}m", "\{{hole}}!", "\{{hole}}{filling}\{text}m")
  line = filling.repeat(300_000 / filling.size) + "1ms"
  expect masked(line, patterns: [pattern]) == line
}
