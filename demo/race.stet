// Threads on real cores all try to replace their process's program at once. A kernel would use the
// package in this way: it loads with no lock held, and takes the lock for each short step.

import cores
import execve { File, Process, Program, Request, Section, Thread, ThreadId, first_thread }

// Each call of the port holds the process's lock.
locked port Shared = Process { spawn, begin_exec, exit_thread, finish_exec }

// `promised` is the id that `begin_exec` told the winner, and `started` is the one that
// `finish_exec` told whichever thread finished.
data Outcome { thread: ThreadId, promised: ThreadId?, started: ThreadId? }

fn load(path: Str) -> Program {
  file = File(execve.link(0x1000, [Section { address: 0x1000, access: :code, contents: path }]))
  Program.load(Request { path, arguments: [path.bytes] }, _ => file)
}

// What one thread does. Nobody has to wait, since whichever comes last finishes the replacement.
fn attempt(thread: ThreadId) -> Outcome {
  program = load("/bin/choice-of-{Int(thread)}")
  promised: ThreadId? = Shared.begin_exec(thread, program) catch :replacing {
    Shared.exit_thread(thread)
    none
  }

  Outcome { thread, promised, started: Shared.finish_exec()?.new_thread }
}

fn race(siblings: Size) -> List<Outcome> {
  with Shared = Process(1, load("/bin/init")) {
    worker = Thread { instruction_pointer: 0x1000, stack_pointer: 0x9000 }
    threads = [first_thread] + List.filled_by(siblings, _ => Shared.spawn(first_thread, worker))
    cores.map(threads, thread => attempt(thread))
  }
}

fn main() {
  for outcome in race(3) {
    verdict = if outcome.promised is some(id) {
      "runs the new program as thread {Int(id)}"
    } else {
      "lost, and was retired"
    }

    Console.print("thread {Int(outcome.thread)} {verdict}")
  }
}
