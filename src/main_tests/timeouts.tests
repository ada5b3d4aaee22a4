// When a command times out.
import exec { Script }
import net
import sim
import tasks
import server/scenarios { run_command, start_command }
import ../main { lists_in, ok, run_in, six, started_folders, with_fleet }
import ../model

with scenarios

// Output takes no time on the simulated machine. With this, each byte keeps fanfold busy for 1 s.
type SlowPipes {}

SlowPipes is Net {
  fn read_some(self, pipe: net.Conn, edit into: List<u8>, max_bytes: Int) -> Net.read_some {
    answer = Net.read_some(pipe, edit into, max_bytes)
    if answer is :ok(size) { Sim.block_core(size * 1000) }
    answer
  }

  forward listen, listen_as, accept, connect, connect_public, read, peek, peer_key, is_open
  forward write, write_pieces, write_counted, write_some, bytes_written, unacked_bytes
  forward wait_for_any, wait_for_close, cancel_on_close, cancel_holder, keep_open, attach_to_task
  forward shutdown, close, reset_on_close
}

fn slow_main() -> u8 {
  with Net = SlowPipes {} { main.main() }
}

// A command that prints at its start, and would exit just before or just after its time is up.
data Talker { stdout_bytes: FewBytes, stderr_bytes: FewBytes, is_late: Bool }
type FewBytes = Int where 0 <= it <= 20
type Talkers = List<Talker> where 1 <= it.size <= 8

// Fanfold runs for a while, and is then suspended for a while.
data Pause { after_ms: PauseStart, seconds: u8 }
type PauseStart = Int where 1 <= it <= 1500
type Pauses = List<Pause> where it.size <= 5

test "a command that hangs is stopped, and keeps what it printed" {
  hangs = Script { steps: [:stdout("ok\n"), :sleep(1h)] }
  with_fleet([ok(), hangs, Script { ..hangs, ignores_signals: true }], () => {
    result = run_command("--timeout 1m {six} -- maintain")
    expect result.exit_code == 3
    expect result.stdout.contains("timed out, then killed by SIGTERM\n   srv/b\n   stdout: same")
    expect result.stdout.contains("timed out, then killed by SIGKILL\n   srv/c\n   stdout: same")
  })
}

test "a command has its timeout, plus the time spent on the others' output" (talkers: Talkers) {
  scenarios.run(slow_main, autostart: false, () => {
    all_bytes = talkers.sum(talker => talker.stdout_bytes + talker.stderr_bytes)
    for talker in talkers {
      allowed = 1m + 1s * (all_bytes - talker.stdout_bytes - talker.stderr_bytes)
      Exec.register_once("maintain", Script {
        steps: [
          :sleep(1s),
          :stdout("x".repeat(talker.stdout_bytes)),
          :stderr("x".repeat(talker.stderr_bytes)),
          :sleep(allowed - 1s + if talker.is_late { 500ms } else { -500ms }),
        ],
      })
    }

    names = List.filled_by(talkers.size, target => model.name_of(target))
    lists = lists_in(run_in(names.join(" "), "--first 8 --timeout 1m").stdout)
    for target, talker in talkers {
      ending = if talker.is_late { ": timed out, then killed by SIGTERM" } else { ": exit 0" }
      own = lists.first_where(list => list.targets.has(names[target])) else panic("it's listed")
      expect own.heading.trim_suffix(", unfamiliar").ends_with(ending)
    }
  })
}

test "a command has its timeout, plus the time that fanfold is suspended" (pauses: Pauses) {
  // Each of the pauses may add a tenth of a second.
  allowed = 10s + 1s * pauses.sum(pause => Int(pause.seconds))
  scripts = [allowed - 100ms, allowed + 100ms * (pauses.size + 1)].map(time => Script {
    steps: [:sleep(time)],
  })

  with_fleet(scripts, () => {
    process = start_command("--timeout 10s srv/a srv/b -- maintain")
    while started_folders().size < 2 { _ = tasks.yield_now() }
    for pause in pauses {
      _ = tasks.sleep(1ms * pause.after_ms)
      process.signal(:stop)  // The simulated machine has no job control, so this stands for Ctrl-Z.
      _ = tasks.sleep(1s * Int(pause.seconds))
      process.signal(:cont)
    }

    expect process.wait_for_exit(1m) == 1
    expect process.stdout().contains("== 1 target: exit 0\n   srv/a\n")
    expect process.stdout().contains("== 1 target: timed out, then killed by SIGTERM\n   srv/b\n")
  })
}
