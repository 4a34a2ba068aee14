// The kernel call that swaps a process's program for another, on a simulated process.

pub module

import ./src/address
import ./src/executable

pub type Length = address.Length

pub type Address = address.Address
pub type Access = executable.Access
pub type Defect = executable.Defect
pub type Executable = executable.Executable
pub type Section = executable.Section
pub type Segment = executable.Segment

// Writes a TOY executable, whose format is described in src/executable.stet. It doesn't check the
// layout, so it can also make files that won't run. It panics if the file would reach 4 GiB.
pub fn link(entry: Address, sections: [Section]) -> List<u8> { executable.link(entry, sections) }
