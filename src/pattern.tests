// Returns what the pattern matches at the start of the line.
fn matched(pattern: Str, line: Str) -> Text? {
  parsed = Pattern.parse(pattern)
  var search = parsed.search(line)
  copy line[..try search.match_at(0)]
}

test "each hole takes its own kind of text" {
  expect matched(`{number}`, "12.5. Next") == "12.5"
  expect matched(`{hex}`, "9fA0-") == "9fA0"
  expect matched(`{word}`, "/tmp/x.1 y") == "/tmp/x.1"
  expect matched(`at {text}`, "at 9 am, today") == "at 9 am, today"
  expect matched(`pid {number}`, each("pid none", "pid ", "pi")) is none
}

test "a hole ends where the text after it first appears" {
  expect matched(`"{text}"`, `"a b" and "c"`) == `"a b"`
  expect matched(`{number}.{number} `, "1.20 s") == "1.20 "
  expect matched(`{word}.log`, "a b.log") is none
}

test "only a number ends inside a word" {
  expect matched(`took {number}`, "took 12ms") == "took 12"
  expect matched(`id {hex}`, "id failed") is none
  expect matched(`{number}m`, "12ms") is none
}

test "other braces are ordinary text" {
  expect matched(`{"pid":{number},"a":{}}`, `{"pid":7,"a":{}}`) is not none
  expect matched(`{number} {left`, "7 \{left open") == "7 \{left"
}

expect Pattern.parse("") fails Mistake.empty
expect Pattern.parse("a\nb") fails Mistake.has_newline
expect Pattern.parse(`{nubmer}`) fails Mistake.unknown_hole
expect Pattern.parse(`{number}{word}`) fails Mistake.adjacent_holes

table Symbol | text: Str {
  digit      | "1"
  letter     | "a"
  dot        | "."
  space      | " "
}

test "resuming a hole finds the same matches as starting afresh" (
  holes: List<(Hole, Symbol)>,
  symbols: List<Symbol>,
  ends_with_hole: Bool,
) {
  text = holes.first_items(2).map(((hole, symbol)) => "\{{hole.name}}{symbol.text}").join("")
  pattern = Pattern.parse(if ends_with_hole or text == "" { text + `{word}` } else { text })
  line = symbols.map(symbol => symbol.text).join("")
  var search = pattern.search(line)
  for start in 0..line.size {
    var fresh = pattern.search(line)
    expect search.match_at(start) == fresh.match_at(start)
  }
}
