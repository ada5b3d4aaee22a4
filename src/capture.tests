import ./mask
import ./target { Target }

fn captured(chunks: [[u8]]) -> List<u8> {
  var capture = Capture.new(Masker.new(Target {
    label: "api",
    folder: "api",
    name: "api",
    real_path: "/srv/api",
  }))

  for chunk in chunks { capture.add(chunk) }
  capture.finish()
}

test "it doesn't matter where a chunk ends" {
  output = "api is up\n\nin /srv/api, apis\napi".bytes
  cut = each(0..=output.size)
  expect mask.without_markers(captured([output[..cut], output[cut..]]))
    == "\{name} is up\n\nin \{path}, apis\n\{name}"
}
