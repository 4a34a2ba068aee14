// The kernel call that swaps a process's program for another, on a simulated process.
//
// Start with `Process.exec`, which is the whole call. If threads really run at once, use its parts:
// `Program.load`, and then `Process.begin_exec`, `exit_thread` and `finish_exec`. `exec_at` and
// `Program.load_at` take the addresses of strings in the process's memory, which `write` fills.
// `set_exit_word` names a word there, which is cleared when its thread goes. A thread changes its
// process's tables by `open_descriptor`, `close_descriptor` and `set_action`.

pub module

import ./src/address
import ./src/chain
import ./src/descriptors
import ./src/executable
import ./src/limits
import ./src/process
import ./src/program
import ./src/refusal
import ./src/signals
import ./src/stack

pub type Address = address.Address
pub type AnyAddress = address.AnyAddress
pub type Length = address.Length
pub type Access = executable.Access
pub type Defect = executable.Defect
pub type Executable = executable.Executable
pub type Section = executable.Section
pub type Segment = executable.Segment
pub type File = chain.File
pub type OpenError = refusal.OpenError
pub type Limits = limits.Limits
pub type Program = program.Program
pub type Request = program.Request
pub type Addresses = program.Addresses
pub type Refusal = refusal.Refusal
pub type Stack = stack.Stack

pub type Process = process.Process
pub type Released = process.Released
pub type Thread = process.Thread
pub type ThreadId = process.ThreadId
pub type Descriptor = descriptors.Descriptor
pub type DescriptorNumber = descriptors.DescriptorNumber
pub type Descriptors = descriptors.Descriptors
pub type OpenFile = descriptors.OpenFile
pub type Action = signals.Action
pub type Signal = signals.Signal
pub type SignalMask = signals.SignalMask
pub type Signals = signals.Signals

// The thread that every process starts with.
pub const first_thread: process.ThreadId = process.first_thread

// Writes a TOY executable, whose format is described in src/executable.stet. It doesn't check the
// layout, so it can also make files that won't run. It panics if the file would reach 4 GiB.
pub fn link(entry: Address, sections: [Section]) -> List<u8> { executable.link(entry, sections) }
