// Collects one stream of one command as it arrives, and masks it line by line. It takes bounded
// memory, since running out would kill every command midway and lose the report.
import codec
import sha256 { Sha256 }
import ./mask { Masker }

// How much of a line is held at once.
const window_bytes = 2 * mask.max_match_bytes

pub type Capture {
  masker: Masker,
  keep_bytes: Size,
  line: List<u8> = [],  // the latest bytes of the line that hasn't ended yet, as they were printed
  done: Size = 0,       // how many of those have been masked, and are only there to look back at
  kept: List<u8> = [],  // the start of the masked output
  // The rest of the masked output is compared by its hash.
  rest_hash: Sha256 = Sha256.new(),
  rest_size: Int = 0,
}
  claim @kept.size <= @keep_bytes and @line.size <= window_bytes

pub fn Capture.new(masker: Masker, keep_bytes: Size) -> Capture { Capture { masker, keep_bytes } }

// A chunk may end anywhere, even in the middle of a name.
pub fn Capture.add(edit self, chunk: [u8]) {
  for byte in chunk {
    if byte == '\n' {
      @mask_line()
      @store("\n")
    } else {
      if @line.size == window_bytes { @slide_window() }
      @line.push(byte)
    }
  }
}

fn Capture.mask_line(edit self) {
  claim @line.is_empty()

  @store(@masker.mask_part(@line, @done, @line.size).bytes)
  @line.clear()
  @done = 0
}

// Makes room in a long line, by masking as much of it as no later byte can affect.
fn Capture.slide_window(edit self) {
  require @line.size == window_bytes
  claim @line.size < window_bytes

  masked = @masker.mask_part(@line, @done, @line.size - mask.look_ahead)
  @store(masked.bytes)
  @line.remove_range(0, masked.end - mask.look_behind)
  @done = mask.look_behind
}

fn Capture.store(edit self, masked: [u8]) {
  fitting = masked.first_items(@keep_bytes - @kept.size)
  @kept.extend(fitting)
  @rest_hash.add(masked[fitting.size..])
  @rest_size += masked.size - fitting.size
}

// Returns the masked output. If there was too much to keep, a last line stands for the rest.
pub fn Capture.finish(take self) -> List<u8> {
  @mask_line()
  if @rest_size == 0 { return @kept }

  rest = "{@rest_size.with_noun("more byte")} with SHA-256 {codec.hex(@rest_hash.digest())}"
  concat([@kept, if @kept.ends_with("\n") { "" } else { "\n" }, mask.placeholder(rest), "\n"])
}
