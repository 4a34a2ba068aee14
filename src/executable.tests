fn sample() -> List<u8> {
  link(0x1001, [
    Section { address: 0x1000, access: :code, contents: "run" },
    Section { address: 0x2000, access: :writable, contents: "ab", zeros: 2 },
  ])
}

fn parsed(file: [u8]) -> Executable { parse(Frozen.of(copy file)) }

test "the format, worked by hand" {
  file: List<u8> = [
    0x7f, 'T', 'O', 'Y', 1, 0, 0, 0, 1, 0x10, 0, 0, 0, 0, 0, 0,
    0, 0x10, 0, 0, 0, 0, 0, 0, 5, 0, 0, 0, 0, 0, 0, 0, 44, 0, 0, 0, 2, 0, 0, 0, 0, 0, 0, 0,
    'g', 'o',
  ]

  expect link(0x1001, [Section { address: 0x1000, access: :code, contents: "go", zeros: 3 }])
    == file
  expect parsed(file).entry == 0x1001
  expect parsed(file).segments
    == [Segment { address: 0x1000, size: 5, access: :code, offset: 44, stored_size: 2 }]
}

test "a segment has its bytes, then its zeros, and nothing around it" {
  executable = parsed(sample())
  expect List.filled_by(6, i => executable.byte_at(0x1fff + i)) == [none, 'a', 'b', 0, 0, none]
}

test "a file that's cut short anywhere is refused" {
  file = sample()
  for size in 0..4 { expect parsed(file[..size]) fails :unknown_format }
  for size in 4..file.size { expect parsed(file[..size]) fails :truncated }
}

// Overwrites 32 bits of the sample, whose records start at 16 and 44.
fn defect_after_writing(at: Size, value: u32) -> Defect? {
  var file = sample()
  file.store_le32(at, value)
  _ = parsed(file) catch defect { return defect }
  none
}

test defect_after_writing {
  0, 0            => :unknown_format
  4, 0xffff_ffff  => :truncated
  4, 0            => :bad_entry
  8, 0x1002       => none
  8, 0x1003       => :bad_entry
  8, 0x2000       => :bad_entry
  12, 0xffff_ffff => :bad_entry
  16, 0           => :misplaced_segment
  16, 0x1001      => :misplaced_segment
  16, 0x3000      => :overlapping_segment
  20, 0xffff_ffff => :misplaced_segment
  24, 2           => :overfull_segment
  24, 0x1000      => none
  24, 0x1001      => :overlapping_segment
  28, 0xffff_ffff => :misplaced_segment
  32, 0xffff_ffff => :truncated
  40, 3           => :unknown_access
}

test "a segment may reach the end of user memory, but not pass it" {
  address = user_end - page_size
  last_page = Section { address, access: :code, contents: "", zeros: page_size }
  expect parsed(link(address, [last_page])).entry == address
  expect parsed(link(address, [Section { ..last_page, contents: "x" }])) fails :misplaced_segment
}

test "what's linked is read back, with each kind of access" (parts: List<(Access, List<u8>, u8)>) {
  var sections: List<Section> = [Section { address: 0x1000, access: :code, contents: "x" }]
  for index, (access, contents, zeros) in parts {
    sections.push(Section { address: (index + 1) << 32, access, contents, zeros })
  }

  executable = parsed(link(0x1000, sections))
  expect executable.segments.map(segment => (segment.address, segment.access))
    == sections.map(section => (section.address, section.access))
  for section in sections {
    for at, byte in section.contents + List.filled(section.zeros, u8(0)) {
      expect executable.byte_at(section.address + at) == byte
    }

    expect executable.byte_at(section.address + section.contents.size + section.zeros) is none
  }
}
