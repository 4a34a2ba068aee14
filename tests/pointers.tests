// Compares a call by address with a plain model, which copies each string out a byte at a time and
// then makes the call that takes strings.

import execve { Addresses, Limits, Process, Program, Refusal, Request, first_thread }
import ./helpers { open, pointers, stack_floor, top }

fn plain_byte(memory: Program, address: u64) -> u8 fails Refusal {
  memory.byte_at(address) else fail :fault(address)
}

fn plain_pointer(memory: Program, address: u64) -> u64 fails Refusal {
  List.filled_by(8, i => plain_byte(memory, address + u64(i))).load_le64(0)
}

fn plain_path(memory: Program, address: u64) -> List<u8> fails Refusal {
  var path = List<u8>()
  while path.size < 4096 {
    byte = plain_byte(memory, address + u64(path.size))
    if byte == 0 { return path }
    path.push(byte)
  }

  fail :path_too_long
}

data Tally { limit: Size, used: Int = 0 }

fn Tally.add(edit self, bytes: Int) fails Refusal {
  @used += bytes
  if @used > @limit { fail :too_large(@limit) }
}

fn plain_list(memory: Program, list: u64, skips_first: Bool, edit tally: Tally) -> List<List<u8>>
    fails Refusal {
  var strings = List<List<u8>>()
  if list == 0 { return strings }
  loop {
    address = plain_pointer(memory, list + u64(8 * strings.size))
    if address == 0 { return strings }
    var string = List<u8>()
    if not (skips_first and strings.is_empty()) {
      tally.add(9)
      while plain_byte(memory, address + u64(string.size)) != 0 {
        string.push(plain_byte(memory, address + u64(string.size)))
        tally.add(1)
      }
    }

    strings.push(string)
  }
}

// What the scripts of the tests' file system put in front, with their own paths.
fn added_by(path: [u8]) -> List<Str> {
  match path.utf8() else "" {
    "/script" => ["/sh", "-e", "/script"]
    "/nested" => ["/sh", "-e", "/script", "/nested"]
    else => []
  }
}

fn plain_load(memory: Program, addresses: Addresses, limit: Size) -> Program fails Refusal {
  path = plain_path(memory, addresses.path)

  // With no strings, this finds a broken chain, and scripts that add too much.
  bare = Request { path, arguments: [], limits: addresses.limits }
  _ = Program.load(bare, open) catch :no_room_for_stack { memory }

  added = added_by(path)
  var tally = Tally { limit, used: added.sum(word => word.size + 9) }
  arguments = plain_list(memory, addresses.arguments, not added.is_empty(), edit tally)
  environment = plain_list(memory, addresses.environment, false, edit tally)
  request = Request {
    ..bare,
    arguments: arguments.map(string => string[..]),
    environment: environment.map(string => string[..]),
  }

  Program.load(request, open)
}

fn compare(process: Process, path: u64, arguments: u64, environment: u64, limit: Size) {
  addresses = Addresses { path, arguments, environment, limits: Limits { argument_bytes: limit } }
  var after = process
  expected = plain_load(process.program, addresses, limit) catch refusal {
    expect after.exec_at(first_thread, addresses, open) fails refusal
    expect after == process
    return
  }

  var switched = process
  expect after.exec_at(first_thread, addresses, open) == switched.switch_to(first_thread, expected)
  expect after == switched
}

// Runs /old with a stack of two pages, and has a path at each 16 bytes from 0x3800.
fn process_with_paths() -> Process {
  limits = Limits { stack_bytes: 8192 }
  request = Request { path: "/old", arguments: ["old", "x"], environment: ["A=1"], limits }
  var process = Process(1, Program.load(request, open))
  for index, path in ["/new", "/script", "/nested", "/high", "/orphan", "/loop"] {
    process.write(first_thread, u64(0x3800 + 16 * index), path)
  }

  process
}

type PathNumber = Int where 0 <= it < 6

// The edges of that memory, and of the range of addresses.
table Edge        | address: u64 {
  data_start      | 0x3000
  page_in_stack   | top - 4096
  data_end        | 0x4000
  stack_floor     | top - 8192
  stack_top       | top
  constants_start | 0x2000
  code_start      | 0x1000
  sign_bit        | 1 << 63
  null            | 0
}

type Nudge = Int where -20 <= it <= 20

data Place { edge: Edge, nudge: Nudge }

fn Place.address(self) -> u64 { @edge.address +% u64.wrap(@nudge) }

type Content = text(u8) | list(List<Place>)

fn Content.bytes(self) -> List<u8> {
  match self {
    :text(size) => List.filled_by(size % 32, i => u8(200 + i))
    :list(places) => pointers(places.map(place => place.address()))
  }
}

test "any addresses in any memory agree with the model" (
  writes: List<(Place, Content)>,
  path: Place,
  number: PathNumber,
  lists: (Place, Place),
  limit: u16,
) {
  var process = process_with_paths()
  for (place, content) in writes {
    process.write(first_thread, place.address(), content.bytes()) catch :fault(_) {}
  }

  for path_address in [path.address(), u64(0x3800 + 16 * number)] {
    compare(process, path_address, lists.0.address(), lists.1.address(), limit)
    compare(process, path_address, 0, lists.1.address(), limit)
  }
}

// Drawn addresses seldom make good lists, so this tries short ones at every limit that matters.
test "each mix of good and bad strings agrees with the model, at every limit" {
  var process = process_with_paths()
  process.write(first_thread, 0x3000, "ab")
  process.write(first_thread, 0x3ffd, "cut")
  process.write(first_thread, top - 4098, "split")

  // These are across two segments, across two pages, empty, cut off, and unreadable.
  strings: List<u64> = [0x2fff, top - 4098, 0x3700, 0x3ffd, 0x1005]
  (first, second, variable) = (each(0..5), each(0..5), each(0..5))
  process.write(first_thread, 0x3101, pointers([strings[first], strings[second]]))
  process.write(first_thread, 0x3200, pointers([strings[variable]]))
  for path in [u64(0x3800), 0x3810] {
    for limit in 0..72 { compare(process, path, 0x3101, 0x3200, limit) }
  }
}

test "a list that crosses a page, or runs off its memory, agrees with the model" {
  var process = process_with_paths()
  list = each(u64(0x4000), top - 4096, top) - u64(each(1..=25))
  for index, byte in pointers([0x1000, 0x1001, 0]) {
    process.write(first_thread, list + u64(index), [byte]) catch :fault(_) {}
  }

  for path in [u64(0x3800), 0x3810, 0x3820, 0x3830] {
    for limit in [12, 13, 24, 25, 100] {
      compare(process, path, list, 0, limit)
      compare(process, path, 0, list, limit)
    }
  }
}
