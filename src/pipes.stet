// Watches std/children read a wave's pipes, for two things that it doesn't report: when each read
// of output began, and whether standard error was read to its end.
import exec
import net

// Commands are known by their place in the wave.
data Source { place: Int, stream: exec.Stream }

// A read that found a command's output, and when it began, in microseconds.
pub data Read { place: Int, began: Int }

// It stands in for Net while the pipes are read.
pub type Pipes {
  sources: Map<net.ConnKey, Source> = Map(),
  unfinished_stderr: Set<Int> = Set(),
  reads: List<Read> = [],
}

pub fn Pipes.new() -> Pipes { Pipes {} }

pub fn Pipes.add(edit self, place: Int, started: exec.StartResult) {
  :started(child) = started else return
  for stream in [exec.Stream.output, :error] {
    pipe = Exec.stream(child, stream) else panic("both of a command's streams are pipes")
    @sources[pipe.key()] = Source { place, stream }
  }

  @unfinished_stderr.add(place)
}

pub fn Pipes.is_stderr_unfinished(self, place: Int) -> Bool { @unfinished_stderr.has(place) }

// Returns those since the last call, in order.
pub fn Pipes.take_reads(edit self) -> List<Read> { replace(edit @reads, []) }

pub Pipes is Net {
  fn read_some(edit self, pipe: net.Conn, edit into: List<u8>, max_bytes: Int) -> Net.read_some {
    began = Clock.monotonic_micros()
    source = @sources.get(pipe.id().key()) else panic("only the commands' pipes are read")
    answer = Net.read_some(pipe, edit into, max_bytes)
    if answer is :ok(size) and size > 0 { @reads.push(Read { place: source.place, began }) }
    if answer is :closed and source.stream is :error {
      @unfinished_stderr.swap_remove(source.place)
    }

    answer
  }

  forward listen, listen_as, accept, connect, connect_public, read, peek, peer_key, is_open
  forward write, write_pieces, write_counted, write_some, bytes_written, unacked_bytes
  forward wait_for_any, wait_for_close, cancel_on_close, cancel_holder, keep_open, attach_to_task
  forward shutdown, close, reset_on_close
}
