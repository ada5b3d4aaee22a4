// Collects one stream of one command as it arrives, and masks it line by line.
import ./mask { Masker }

pub type Capture {
  masker: Masker,
  line: List<u8> = [],  // the line that hasn't ended yet, which isn't masked
  masked: List<u8> = [],
}

pub fn Capture.new(masker: Masker) -> Capture { Capture { masker } }

// A chunk may end anywhere, even in the middle of a name.
pub fn Capture.add(edit self, chunk: [u8]) {
  for byte in chunk {
    if byte == '\n' {
      @mask_line()
      @masked.push('\n')
    } else {
      @line.push(byte)
    }
  }
}

fn Capture.mask_line(edit self) {
  @masked.extend(@masker.mask(@line))
  @line.clear()
}

pub fn Capture.finish(take self) -> List<u8> {
  @mask_line()
  @masked
}
