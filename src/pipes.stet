// Notices whether each command's standard error was read to its end. std/children only says that of
// standard output, but a service that keeps either pipe dies when it next prints there.
import exec
import net

// It stands in for Net while the pipes are read. Commands are known by their place in the wave.
pub type ErrorPipes { places: Map<net.ConnKey, Int> = Map(), unfinished: Set<Int> = Set() }

pub fn ErrorPipes.new() -> ErrorPipes { ErrorPipes {} }

pub fn ErrorPipes.watch(edit self, place: Int, child: exec.Child) {
  pipe = Exec.stream(child, :error) else panic("every command's standard error is a pipe")
  @places[pipe.key()] = place
  @unfinished.add(place)
}

pub fn ErrorPipes.is_unfinished(self, place: Int) -> Bool { @unfinished.has(place) }

pub ErrorPipes is Net {
  fn read_some(edit self, pipe: net.Conn, edit into: List<u8>, max_bytes: Int) -> Net.read_some {
    answer = Net.read_some(pipe, edit into, max_bytes)
    if answer is :closed and @places.swap_remove(pipe.id().key()) is some(place) {
      @unfinished.swap_remove(place)
    }

    answer
  }

  forward listen, listen_as, accept, connect, connect_public, read, peek, peer_key, is_open
  forward write, write_pieces, write_counted, write_some, bytes_written, unacked_bytes
  forward wait_for_any, wait_for_close, cancel_on_close, cancel_holder, keep_open, attach_to_task
  forward shutdown, close, reset_on_close
}
