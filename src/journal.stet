// A file that only grows, and that one process at a time may add to. Each addition is all or
// nothing, even across a kill or a power cut.
//
// A header says how many bytes follow it, and has their checksum. Without that, a file that was cut
// short would pass for an earlier state of the run, and its last targets would be run again. The
// header is rewritten in place, which relies on the disk writing one sector whole or not at all.
import crc
import io

const signature = "fanfold record 1\n"
const header_size = signature.size + 8 + 4 + 1 + 4

// How long a writer waits for readers to finish.
const wait_for_readers = 5s

data Header {
  contents_size: Size,
  checksum: u32,
  // An addition has begun, so any bytes after the contents are a part of that, and aren't damage.
  is_growing: Bool = false,
}

pub table Problem | reason: Str {
  in_use          | "another fanfold is running it"
  not_a_record    | "not a record of a run"
  damaged         | "the record is damaged"
}

fn Header.encode(self) -> List<u8> {
  var encoded = copy signature.bytes
  encoded.put_be64(u64(@contents_size))
  encoded.put_be32(@checksum)
  encoded.push(u8(@is_growing))
  encoded.put_be32(crc.crc32(0, encoded))
  encoded
}

fn Header.decode(encoded: [u8]) -> Header? {
  fields = try encoded.strip_prefix(signature)
  header = Header {
    contents_size: try Size.of(try fields.be64(0)),
    checksum: try fields.be32(8),
    is_growing: fields.get(12) == 1,
  }

  if header.encode() == encoded { header } else { none }
}

// The header that these contents would have with `more` after them.
fn Header.extended(self, more: [u8]) -> Header {
  Header { contents_size: @contents_size + more.size, checksum: crc.crc32(@checksum, more) }
}

fn Header.end(self) -> Int { header_size + @contents_size }

fn Header.fits(self, file_size: Int) -> Bool {
  if @is_growing { file_size >= @end() } else { file_size == @end() }
}

// It keeps out all other readers and writers until it's dropped. The lock is on the file itself,
// which is never replaced, so every name and link that leads there shares it.
pub type Journal { path: Path, file: io.File, header: Header }

// Makes a file that only its owner can read. It fails if the name is taken.
pub fn create(path: Path, contents: [u8]) -> Journal {
  header = Header { contents_size: 0, checksum: 0 }.extended(contents)
  io.save_new_private(path, concat([header.encode(), contents]))

  (journal, _) = open(path) catch io.Error(e) {
    // On a disk with no locks, say, a refused run shouldn't leave its name taken.
    io.remove(path)
    fail e
  }

  // Another process may have opened it first, and gone on with the run.
  if journal.header != header { fail Problem.in_use }
  journal
}

// Opens a journal to add to it, and returns its contents too.
pub fn open(path: Path) -> (Journal, List<u8>) {
  // What's read can't be out of date, since no other writer gets in from then on.
  claim before load(_) {
    last io.File.lock(_, _, is_shared) returned _ and not is_shared
  }

  file = io.open_to_write(path, create: false)

  // Only a writer keeps out a shared lock. So that's refused at once, and readers are waited for.
  lock(file, wait: 0s, is_shared: true)
  lock(file, wait: wait_for_readers, is_shared: false)
  (header, contents) = load(file)
  (Journal { path, file, header }, contents)
}

pub fn read(path: Path) -> List<u8> {
  file = io.open(path)
  lock(file, wait: 0s, is_shared: true)
  load(file).1
}

fn lock(file: io.File, wait: Duration, is_shared: Bool) {
  file.lock(wait, is_shared) catch io.Error { reason: :busy, .. } { fail Problem.in_use }
}

fn load(file: io.File) -> (Header, List<u8>) {
  stat = file.stat()
  if stat.kind is not :file or file.read_exact(0, signature.size) != signature.bytes {
    fail Problem.not_a_record
  }

  encoded = file.read_exact(0, header_size) else fail Problem.damaged
  header = Header.decode(encoded) else fail Problem.damaged
  if not header.fits(stat.size) { fail Problem.damaged }
  contents = file.read_exact(header_size, header.contents_size) else fail Problem.damaged
  if crc.crc32(0, contents) != header.checksum { fail Problem.damaged }
  (header, contents)
}

// The bytes are durable when this returns. If it fails, they may or may not have been added.
pub fn Journal.add(edit self, more: [u8]) {
  // Each write is on the disk before the next begins, and before this returns.
  claim before io.File.write_at(_, _, _) {
    io.File.sync.calls.size == io.File.write_at.calls.size and io.File.sync never failed
  }

  claim if succeeds {
    io.File.sync.calls.size == io.File.write_at.calls.size and io.File.sync never failed
  }

  if not @is_untouched() { fail @file.error(:changed) }
  @write_header(Header { ..@header, is_growing: true })
  @file.resize(@header.end())
  @file.write_at(@header.end(), more)
  @file.sync()
  @write_header(@header.extended(more))
}

// The lock doesn't stop other programs from removing the file, or from writing over it.
fn Journal.is_untouched(self) -> Bool {
  named = io.stat(@path) else fail @file.error(:missing)
  named.is_same_file(@file.stat())
    and @header.fits(named.size)
    and @file.read_exact(0, header_size) == @header.encode()
}

fn Journal.write_header(edit self, header: Header) {
  @file.write_at(0, header.encode())
  @file.sync()
  @header = header
}
