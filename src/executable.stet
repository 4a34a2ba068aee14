// TOY, an invented executable format that keeps only what a loader needs from ELF. Numbers are
// little-endian, and a file starts with this header:
//
//   4 bytes  0x7f, 'T', 'O', 'Y'
//   4 bytes  how many segments there are
//   8 bytes  the entry point, which has to be in a code segment
//
// A record for each segment follows, in order of address:
//
//   8 bytes  its address, which is the start of any page but the first
//   8 bytes  its size in memory
//   4 bytes  where its bytes are in the file
//   4 bytes  how many bytes it has in the file. The rest of the segment is zeros
//   4 bytes  its access: 0 for code, 1 for read-only data, 2 for writable data

import ./address { Address, AnyAddress, Length, page_size, some_zeros, user_end }

must only panic explicitly

const magic: [u8; 4] = [0x7f, 'T', 'O', 'Y']
const header_size = 16
const record_size = 28

pub type Access = code | read_only | writable

// What's wrong with a file that can't be run.
pub table Defect      | description: Str {
  unknown_format      | "it's neither a TOY executable nor a script"
  bad_script_header   | "its #! line names no interpreter, or has a zero byte"
  truncated           | "it ends too soon"
  unknown_access      | "a segment has an unknown kind of access"
  misplaced_segment   | "a segment is off a page boundary, on page zero or outside user memory"
  overfull_segment    | "a segment has more bytes in the file than in memory"
  overlapping_segment | "its segments overlap or are out of order"
  bad_entry           | "its entry point isn't in a code segment"
}

pub data Segment { address: Address, size: Length, access: Access, offset: u32, stored_size: u32 }

pub fn Segment.end(self) -> Int { @address + @size }

pub fn Segment.has(self, address: AnyAddress) -> Bool { @address <= address < @end() }

// A file that has passed every check. Like a mapping, it shares the file's bytes.
pub type Executable {
  pub readonly entry: Address,
  pub readonly segments: List<Segment>,
  pub readonly file: Frozen<List<u8>>,
}
  claim every segment in @segments { segment.offset + segment.stored_size <= @file.value.size }
  claim every segment in @segments {
    segment.address % 4096 == 0
      and segment.stored_size <= segment.size
      and segment.address + segment.size <= 1 << 47
  }

  claim @segments.any(segment => segment.access is :code and segment.has(@entry))

  // A null pointer faults, and no address is in two segments.
  claim every segment in @segments { segment.address >= 4096 }
  claim every j in 0..@segments.size {
    every i in 0..j {
      @segments[i].address + @segments[i].size <= @segments[j].address
    }
  }

pub fn parse(file: Frozen<List<u8>>) -> Executable fails Defect {
  claim succeeds == is_toy(file.value)
  claim if succeeds { result.is_read_from(file.value) }

  bytes = file.value[..]
  if not bytes.starts_with(magic) { fail :unknown_format }
  if bytes.size < header_size { fail :truncated }
  count = Int(bytes.load_le32(4))
  if header_size + count * record_size > bytes.size { fail :truncated }

  var segments = List<Segment>()
  for index in 0..count {
    invariant segments.size == index
    invariant every i in 0..index {
      segments[i].is_from(record(bytes, i)) and has_good_record(bytes, i)
    }

    invariant every j in 0..index {
      every i in 0..j {
        segments[i].address + segments[i].size <= segments[j].address
      }
    }

    segment = parse_segment(bytes, header_size + index * record_size)
    if segments.last() is some(below) and segment.address < below.end() {
      fail :overlapping_segment
    }

    segments.push(segment)
  }

  entry = Address.of(bytes.load_le64(8)) else fail :bad_entry
  if not segments.any(segment => segment.access is :code and segment.has(entry)) { fail :bad_entry }
  Executable { entry, segments, file }
}

fn parse_segment(file: [u8], at: Size) -> Segment fails Defect {
  require at + record_size <= file.size

  address = Address.of(file.load_le64(at)) else fail :misplaced_segment
  size = Length.of(file.load_le64(at + 8)) else fail :misplaced_segment
  offset = file.load_le32(at + 16)
  stored_size = file.load_le32(at + 20)
  access = Access.all.get(file.load_le32(at + 24)) else fail :unknown_access

  // Page zero stays unmapped, so that following a null pointer faults.
  if address == 0 or address % page_size != 0 or address + size > user_end {
    fail :misplaced_segment
  }

  if stored_size > size { fail :overfull_segment }
  if Int(offset) + stored_size > file.size { fail :truncated }
  Segment { address, size, access, offset, stored_size }
}

// Returns the segment that this address is in. It's a binary search, since a call by address asks
// for each of its strings, and a file may have any number of segments.
internal fn Executable.segment_at(self, address: Int) -> Segment? {
  claim if result is some(found) { @segments.has(found) and found.has(address) }
  claim every segment in @segments {
    if segment.has(address) { result == segment }
  }

  segment = try @segments.get(@segments.partition_point(segment => segment.end() <= address))
  if segment.has(address) { segment } else { none }
}

// Returns the byte that a segment puts at this address, if one does.
pub fn Executable.byte_at(self, address: AnyAddress) -> u8? {
  claim (result is not none)
    == any segment in @segments { segment.address <= address < segment.address + segment.size }
  claim every segment in @segments {
    at = address - segment.address
    if 0 <= at < segment.size {
      result == if at < segment.stored_size { @file.value[segment.offset + at] } else { 0 }
    }
  }

  segment = try @segment_at(try Address.of(address))
  at = Int(address) - segment.address
  if at < segment.stored_size { @file.value[segment.offset + at] } else { 0 }
}

// Returns some of the bytes that a segment puts at this address and after it, if one does.
internal fn Executable.run_at(self, address: Int) -> [u8]? {
  claim (result is none) == (@byte_at(address) is none)
  claim if result is some(run) {
    0 < run.size <= user_end - address
      and every at in address..address + run.size { @byte_at(at) == run[at - address] }
  }

  segment = try @segment_at(address)
  at = address - segment.address
  if at >= segment.stored_size { return some_zeros(segment.size - at) }
  @file.value[segment.offset + at..Int(segment.offset) + segment.stored_size]
}

// A segment for `link` to write. In memory, `zeros` zero bytes follow its contents.
pub data Section { address: Address, access: Access, contents: [u8], zeros: Length = 0 }

// Writes a TOY file. It doesn't check the layout, so it can also make files that `parse` refuses.
pub fn link(entry: Address, sections: [Section]) -> List<u8> {
  var file = copy magic[..]
  file.put_le32(field_of(sections.size))
  file.put_le64(u64(entry))

  var offset = field_of(header_size + sections.size * record_size)
  for section in sections {
    file.put_le64(u64(section.address))
    file.put_le64(u64(section.contents.size + section.zeros))
    file.put_le32(offset)
    file.put_le32(field_of(section.contents.size))
    file.put_le32(u32(Int(section.access)))
    offset = field_of(section.contents.size + offset)
  }

  for section in sections { file.extend(section.contents) }
  file
}

fn field_of(number: Int) -> u32 {
  u32.of(number) else panic("a TOY file has to be under 4 GiB")
}

// The format again, for the claims. It shares no code and no constant with `parse`.

spec data Record { address: Int, size: Int, offset: Int, stored_size: Int, access: Int }

pub spec fn is_toy(file: [u8]) -> Bool {
  file.size >= 16
    and u32_at(file, 0) == 0x594f_547f
    and 16 + 28 * record_count(file) <= file.size
    and (every i in 0..record_count(file) { has_good_record(file, i) })
    and any i in 0..record_count(file) { has_entry(file, i) }
}

spec fn has_good_record(file: [u8], i: Int) -> Bool {
  Record { address, size, offset, stored_size, access } = record(file, i)
  address > 0
    and address % 4096 == 0
    and address + size <= 1 << 47
    and stored_size <= size
    and offset + stored_size <= file.size
    and access <= 2
    and (i == 0 or record(file, i - 1).address + record(file, i - 1).size <= address)
}

spec fn has_entry(file: [u8], i: Int) -> Bool {
  Record { address, size, access, .. } = record(file, i)
  access == 0 and address <= u64_at(file, 8) < address + size
}

// Whether every segment of a TOY file ends at this address or below it.
pub spec fn lies_below(file: [u8], address: Int) -> Bool {
  every i in 0..record_count(file) { record(file, i).address + record(file, i).size <= address }
}

// Whether this has the file's bytes, its entry point, and a segment for each of its records.
pub spec fn Executable.is_read_from(self, file: [u8]) -> Bool {
  @file.value == file
    and @entry == u64_at(file, 8)
    and @segments.size == record_count(file)
    and every i in 0..@segments.size { @segments[i].is_from(record(file, i)) }
}

spec fn Segment.is_from(self, fields: Record) -> Bool {
  @address == fields.address
    and @size == fields.size
    and @offset == fields.offset
    and @stored_size == fields.stored_size
    and fields.access == match @access {
      :code => 0
      :read_only => 1
      :writable => 2
    }
}

spec fn record_count(file: [u8]) -> Int { u32_at(file, 4) }

spec fn record(file: [u8], i: Int) -> Record {
  at = 16 + 28 * i
  Record {
    address: u64_at(file, at),
    size: u64_at(file, at + 8),
    offset: u32_at(file, at + 16),
    stored_size: u32_at(file, at + 20),
    access: u32_at(file, at + 24),
  }
}

// A spec function needs a value for every input. `is_toy` reads nothing past the end.
spec fn u32_at(file: [u8], at: Int) -> Int {
  if 0 <= at and at + 4 <= file.size <= 1 << 48 { file.load_le32(at) } else { 0 }
}

spec fn u64_at(file: [u8], at: Int) -> Int {
  if 0 <= at and at + 8 <= file.size <= 1 << 48 { file.load_le64(at) } else { 0 }
}
