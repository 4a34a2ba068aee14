// A simulated process.

import ./address { Address }
import ./descriptors { Descriptors }
import ./program { Program }
import ./refusal { Refusal }
import ./signals { SignalMask, Signals }

must only panic explicitly

// A process never uses an id twice, so a call from a thread that has gone is always refused.
pub type ThreadId = distinct Int

pub data Thread {
  instruction_pointer: Address,
  stack_pointer: Address,
  signal_stack: Address? = none,
  blocked: SignalMask = 0,
  pending: SignalMask = 0,
}

pub type Process {
  pub readonly id: Int,
  pub readonly program: Program,
  pub readonly threads: Map<ThreadId, Thread>,
  pub descriptors: Descriptors,
  pub signals: Signals,
  threads_started: Int,
}

pub Process is Equal

// The thread that every process starts with.
pub const first_thread = ThreadId(1)

// Returns a process whose one thread is about to start this program.
pub fn Process.new(id: Int, take program: Program) -> Process {
  threads = Map.of_pairs([(first_thread, at_start_of(program))])
  Process {
    id,
    program,
    threads,
    descriptors: Descriptors(),
    signals: Signals(),
    threads_started: 1,
  }
}

fn at_start_of(program: Program) -> Thread {
  Thread { instruction_pointer: program.entry(), stack_pointer: program.stack.pointer() }
}

// Starts a sibling of the calling thread.
pub fn Process.spawn(edit self, caller: ThreadId, thread: Thread) -> ThreadId fails Refusal {
  @check_caller(caller)
  @threads_started += 1
  @threads[ThreadId(@threads_started)] = thread
  ThreadId(@threads_started)
}

// Records a thread's registers and signal masks.
pub fn Process.set_thread(edit self, id: ThreadId, thread: Thread) fails Refusal {
  if not @threads.has(id) { fail :no_such_thread }
  @threads[id] = thread
}

pub fn Process.exit_thread(edit self, id: ThreadId) fails Refusal {
  if not @threads.has(id) { fail :no_such_thread }
  @threads.swap_remove(id)
}

fn Process.check_caller(self, caller: ThreadId) fails Refusal {
  if not @threads.has(caller) { fail :no_such_thread }
}
