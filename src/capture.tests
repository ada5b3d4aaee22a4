import ./pattern { Pattern }
import ./target { Target }

fn target_named(name: Str) -> Target {
  Target { label: name, folder: "unused", name, real_path: "/srv/{name}" }
}

fn captured(chunks: [[u8]], name: Str = "api", keep_bytes: Size = 1000) -> List<u8> {
  captured_with(Masker.new(target_named(name)), chunks, keep_bytes)
}

fn captured_with(masker: Masker, chunks: [[u8]], keep_bytes: Size = 1 << 30) -> List<u8> {
  var capture = Capture.new(masker, keep_bytes)
  for chunk in chunks { capture.add(chunk) }
  capture.finish()
}

test "it doesn't matter where a chunk ends" {
  output = "api is up\n\nin /srv/api, apis\napi".bytes
  cut = each(0..=output.size)
  expect mask.without_markers(captured([output[..cut], output[cut..]]))
    == "\{name} is up\n\nin \{path}, apis\n\{name}"
}

test "output that isn't kept is replaced by its size and hash" {
  expect mask.without_markers(captured(["okabc"], keep_bytes: 2))
    == "ok\n\{3 more bytes with SHA-256 "
      + "ba7816bf8f01cfea414140de5dae2223b00361a396177a9cb410ff61f20015ad}\n"
}

test "output that isn't kept is still masked and compared" {
  keep_bytes = each(0..20)
  usual = captured(["api is up\napi ok\n"], "api", keep_bytes)
  expect captured(["billing is up\nbilling ok\n"], "billing", keep_bytes) == usual
  expect captured(["api is up\napi no\n"], "api", keep_bytes) != usual
}

table Token   | bytes: [u8] {
  name        | "api "
  placeholder | `{name} `
  marker      | [0xff]
  newline     | "\n"
}

test "one target's different outputs never look alike" (a: List<Token>, b: List<Token>, keep: u8) {
  keep_bytes = Int(keep) % 16
  expect (captured(a.map(token => token.bytes), "api", keep_bytes)
      == captured(b.map(token => token.bytes), "api", keep_bytes))
    == (a == b)
}

test "output is masked line by line, however it's split into chunks" (
  tokens: List<Token>,
  chunk_sizes: List<u8>,
  keep: u8,
) {
  output = concat(tokens.map(token => token.bytes))
  var chunks = List<[u8]>(), at = 0
  for size in chunk_sizes {
    chunk = output[at..].first_items(Int(size) % 8)
    chunks.push(chunk)
    at += chunk.size
  }

  chunks.push(output[at..])
  expect captured(chunks, keep_bytes: Int(keep)) == captured([output], keep_bytes: Int(keep))
  expect mask.without_markers(captured(chunks, keep_bytes: 1 << 20))
    == output.replace("api", `{name}`)
}

test "a name at the end of a line's first MiB is masked, and nothing is lost" {
  gap = each("   ", "    ")
  count = (1 << 20) / 5 - 1
  line = "api, ".repeat(count) + "{gap}api api\n"
  expect mask.without_markers(captured([line], keep_bytes: 1 << 21))
    == `{name}, `.repeat(count) + "{gap}\{name} \{name}\n"
}

test "long lines that differ only in their targets' names are alike" {
  expect captured(["api,".repeat(600_000)], "api") == captured(["db,".repeat(600_000)], "db")
}

// Wherever a long line is cut, some indent puts that cut at each place in the repeated part.
test "what's masked doesn't depend on where in a long line it falls" {
  masker = Masker.new(target_named("api"), [Pattern.parse(`#{number}`)])
  part = "\u{1b}[Kapi xapi apis #1.2 "
  shown = "\u{1b}[K\{name} xapi apis #\{number} "
  indent = " ".repeat(each(0..part.size))
  count = 2_200_000 / part.size
  expect mask.without_markers(captured_with(masker, [indent, part.repeat(count)]))
    == indent + shown.repeat(count)
}

test "a match of 1 MiB is masked and a longer one isn't, even at the end of what's held" {
  masker = Masker.new(target_named("api"), [Pattern.parse(`#{number}`)])
  longest = "#" + "1".repeat((1 << 20) - 1)
  indent = " ".repeat((1 << 20) - each(0..5))
  (tail, is_masked): (Str, Bool) = each((". ", true), ("1 ", false), (".1", false))
  shown: Str = if is_masked { `#{number}` } else { longest }
  expect mask.without_markers(captured_with(masker, [indent, longest, tail, " api\napi"]))
    == "{indent}{shown}{tail} \{name}\n\{name}"
}
