import execve { Descriptor, File, Process, Program, Request, Section, Thread, first_thread }

// The end of user memory, and the floor of a stack that has the default size.
pub const top = 1 << 47
pub const stack_floor = top - (8 << 20)

// The tests' file system.
pub fn open(path: [u8]) -> File? {
  match try path.utf8() {
    "/init" => File(executable_at(0x1000, "init"))
    "/sh" => File(executable_at(0x2000, "sh"))
    "/old" => old_file()
    "/new" => File(executable_at(0x5000, "new"))
    "/high" => File(executable_at(top - 8192, "h".repeat(4096)))
    "/script" => File(copy "#!/sh -e\necho hi\n".bytes)
    "/to-new" => File(copy "#!/new\n".bytes)
    "/nested" => File(copy "#!/script\n".bytes)
    "/loop" => File(copy "#!/loop\n".bytes)
    "/orphan" => File(copy "#!/gone\n".bytes)
    "/prose" => File(copy "hello".bytes)
    "/private" => File(executable_at(0x1000, "private"), may_execute: false)
    else => none
  }
}

// Its code at 0x1000 is the path "/new". A read-only page of "r" follows, and a writable one.
fn old_file() -> File {
  constants = "r".repeat(4096)
  File(execve.link(0x1000, [
    Section { address: 0x1000, access: :code, contents: "/new\0" },
    Section { address: 0x2000, access: :read_only, contents: constants },
    Section { address: 0x3000, access: :writable, contents: "", zeros: 4096 },
  ]))
}

pub fn executable_at(address: Int, code: [u8]) -> List<u8> {
  execve.link(address, [Section { address, access: :code, contents: code }])
}

pub fn load(path: Str, arguments: [[u8]] = []) -> Program {
  Program.load(Request { path, arguments }, open)
}

// A file system for a call that mustn't get as far as opening a file.
pub fn open_nothing(_path: [u8]) -> File? { panic("a file was opened") }

// Returns a list of pointers as it lies in memory.
pub fn pointers(addresses: [u64]) -> List<u8> {
  var bytes = List<u8>()
  for address in addresses { bytes.put_le64(address) }
  bytes
}

// A thread in the middle of its work, which differs from those with other numbers.
pub fn worker(number: u8) -> Thread {
  Thread {
    instruction_pointer: 0x1002,
    stack_pointer: 0x9000,
    signal_stack: 0x5000,
    blocked: number,
    pending: u64(number) << 8,
  }
}

// A new process, whose thread 1 runs /old.
pub fn old_process() -> Process { Process(1, load("/old")) }

// A process with threads 1 to 3, and something of every kind that a replacement keeps or drops.
pub fn busy_process() -> Process {
  var process = Process(77, load("/init", ["init", "old"]))
  process.set_thread(first_thread, worker(1))
  _ = process.spawn(first_thread, worker(2))
  _ = process.spawn(first_thread, worker(3))
  process.descriptors.put(0, Descriptor { file: 100 })
  process.descriptors.put(3, Descriptor { file: 103, close_on_exec: true })
  process.signals.set_action(1, :ignore)
  process.signals.set_action(2, :handler(0x1001))
  process.signals.pending = 0b10
  process
}
