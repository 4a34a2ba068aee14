// Times a whole replacement, on a typical request and on ones that fill the default limit.

import execve { File, Process, Program, Request, Section, first_thread }
import extra/timing

data Shape { name: Str, count: Size, size: Size }

const shapes = [
  Shape { name: "40 strings of 30 bytes", count: 40, size: 30 },
  Shape { name: "2 MiB of empty strings", count: 233_016, size: 0 },
  Shape { name: "2 MiB of 23-byte strings", count: 65_536, size: 23 },
  Shape { name: "2 MiB in one string", count: 1, size: (2 << 20) - 9 },
]

fn main() {
  file = File(execve.link(0x1000, [Section { address: 0x1000, access: :code, contents: "code" }]))
  var process = Process(1, Program.load(Request { path: "/a", arguments: [] }, _ => file))
  var thread = first_thread
  memory = List.filled(2 << 20, u8('x'))
  lists = shapes.map(shape => {
    List.filled_by(shape.count, i => memory[i * shape.size..(i + 1) * shape.size])
  })

  paths = timing.inputs(["/a"])
  report = timing.run((edit bench) => {
    for index, arguments in lists {
      bench.time(shapes[index].name, paths, path => {
        thread = process.exec(thread, Request { path, arguments }, _ => file).new_thread
        process.program.stack.pointer()
      })
    }
  })

  Console.print(report.text())
}
