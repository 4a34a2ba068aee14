import execve { File, Program, Request, Section }

// The tests' file system.
pub fn open(path: [u8]) -> File? {
  match try path.utf8() {
    "/init" => File(executable_at(0x1000, "init"))
    "/sh" => File(executable_at(0x2000, "sh"))
    "/high" => File(executable_at((1 << 47) - 8192, "h".repeat(4096)))
    "/script" => File(copy "#!/sh -e\necho hi\n".bytes)
    "/nested" => File(copy "#!/script\n".bytes)
    "/loop" => File(copy "#!/loop\n".bytes)
    "/orphan" => File(copy "#!/gone\n".bytes)
    "/prose" => File(copy "hello".bytes)
    "/private" => File(executable_at(0x1000, "private"), may_execute: false)
    else => none
  }
}

pub fn executable_at(address: Int, code: [u8]) -> List<u8> {
  execve.link(address, [Section { address, access: :code, contents: code }])
}

pub fn load(path: Str, arguments: [[u8]] = []) -> Program {
  Program.load(Request { path, arguments }, open)
}
