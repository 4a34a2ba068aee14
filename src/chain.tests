import ./executable { Section }

type Files = Map<List<u8>, File>

// A file system with these scripts, and an executable at /sh.
fn files_with(scripts: [(Str, Str)]) -> Files {
  var files = Files.of(scripts, ((path, text)) => (copy path.bytes, File(copy text.bytes)))
  code = Section { address: 0x1000, access: :code, contents: "sh" }
  files["/sh".bytes] = File(executable.link(0x1000, [code]))
  files
}

fn follow_in(files: Files, path: [u8]) -> Chain { follow(path, 2 << 20, name => files.get(name)) }

// Returns what the interpreter gets when /a is run.
fn words(scripts: [(Str, Str)], arguments: [[u8]]) -> Text {
  chain = follow_in(files_with(scripts), "/a")
  chain.interpreter_arguments("/a", arguments).map(word => word.utf8_lossy()).join("|")
}

fn words_for_header(header: Str) -> Text { words([("/a", header)], ["name", "x"]) }

test words_for_header {
  "#!/sh"                   => "/sh|/a|x"
  "#!/sh\n-e \0"            => "/sh|/a|x"
  "#! \t/sh \t\n"           => "/sh|/a|x"
  "#!/sh -e"                => "/sh|-e|/a|x"
  "#!/sh\t -e  -u \t\nbody" => "/sh|-e  -u|/a|x"
  "#!/sh -e\r\n"            => "/sh|-e\r|/a|x"
}

test "a header with no interpreter, or with a zero byte, is refused" {
  expect words_for_header(
    each("#!", "#! \t", "#!\n/sh", "#!/sh\0", "#!/sh a\0b")
  ) fails :bad_format(_, :bad_script_header)
}

test "a long header isn't cut short" {
  long = "y".repeat(5000)
  expect words_for_header("#!/sh {long}") == "/sh|{long}|/a|x"
}

test "each interpreter is given the script that named it" {
  scripts = [("/a", "#!/b -1"), ("/b", "#!/c"), ("/c", "#!/sh -3")]
  expect words(scripts, ["name", "x", "y"]) == "/sh|-3|/c|/b|-1|/a|x|y"
  expect words(scripts, []) == "/sh|-3|/c|/b|-1|/a"
}

test "an executable is a chain with no scripts" {
  chain = follow_in(files_with([]), "/sh")
  expect not chain.has_scripts() and chain.executable.entry == 0x1000
}

test "a chain of a thousand scripts is followed" {
  var files = files_with([("/0", "#!/sh")])
  for n in 1..1000 { files[concat(["/{n}"])] = File(concat(["#!/{n - 1}"])) }
  expect follow_in(files, "/999").scripts.size == 1000
}

test "a file system that makes up endless scripts is stopped" {
  expect follow("/a", 1000, path => File(concat(["#!", path, "a"]))) fails :too_large(1000)
}

test "a path that comes up twice isn't a loop, unless it's a script both times" {
  files = files_with([("/a", "#!/a")])
  var opens = 0
  chain = follow("/a", 100, path => {
    opens += 1
    files.get(if opens == 1 { path } else { "/sh".bytes })
  })

  expect chain.scripts.size == 1 and chain.executable.entry == 0x1000
}

test "a broken chain is reported, unless the words on the way to it are over the limit" {
  // "/gone" and "-e" have 7 bytes, and each counts 9 more.
  files = files_with([("/a", "#!/gone -e")])
  expect follow("/a", 25, path => files.get(path)) fails :not_found(_)
  expect follow("/a", 24, path => files.get(path)) fails :too_large(24)
}

fn refusal_of(path: Str) -> Text {
  var files = files_with([
    ("/orphan", "#!/gone"),
    ("/locked-out", "#!/private"),
    ("/confused", "#!/prose"),
    ("/prose", "# hello"),
    ("/self", "#!/self"),
    ("/into-loop", "#!/ping"),
    ("/ping", "#!/pong"),
    ("/pong", "#!/ping"),
  ])

  files["/private".bytes] = File(concat(["#!/sh"]), may_execute: false)
  _ = follow_in(files, path) catch refusal { return "{refusal.errno()}: {refusal}" }
  "accepted"
}

test refusal_of {
  "/gone"       => "ENOENT: there's no file at /gone"
  "/orphan"     => "ENOENT: there's no file at /gone"
  "/private"    => "EACCES: /private isn't marked as executable"
  "/locked-out" => "EACCES: /private isn't marked as executable"
  "/confused"   => "ENOEXEC: /prose can't be run: it's neither a TOY executable nor a script"
  "/self"       => "ELOOP: the interpreters of /self lead back to it"
  "/into-loop"  => "ELOOP: the interpreters of /ping lead back to it"
  "/sh\0"       => "EINVAL: a string has a zero byte, which would cut it short"
}

test "a carriage return after an interpreter's path is held by the refusal, and shown as hex" {
  files = files_with([("/dos", "#!/new\r\n")])
  _ = follow_in(files, "/dos") catch refusal {
    expect refusal == :not_found(copy "/new\r".bytes)
    expect "{refusal.errno()}: {refusal}" == `ENOENT: there's no file at /new\x0d`
    return
  }

  panic("there's no such interpreter")
}

test "a path can't forge a line, or an escape sequence" {
  missing = concat(["/a b\n\\", [u8(0xff)]])
  broken = concat(["/", [u8(0x1b)], "c"])
  (path, message) = each(
    (missing, `there's no file at /a b\x0a\x5c\xff`),
    (broken, `/\x1bc can't be opened: there was an input or output error`),
  )

  _ = follow(path, 100, name => if name == broken {
    fail OpenError.io
  } else {
    none
  }) catch refusal {
    expect "{refusal}" == message
    return
  }

  panic("neither path can be opened")
}
