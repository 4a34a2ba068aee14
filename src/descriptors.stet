// A process's table of open descriptors.

must only panic explicitly

// The caller's own number for an open file, such as its index in a kernel's file table.
pub type OpenFile = Int

pub type DescriptorNumber = Int where it >= 0

pub data Descriptor { file: OpenFile, close_on_exec: Bool = false }

// Marked descriptors are kept apart from the others, so that closing them all takes one step and
// no memory. That's done after the point of no return, where nothing may fail.
pub type Descriptors {
  kept: Map<DescriptorNumber, OpenFile> = Map(),
  marked: Map<DescriptorNumber, OpenFile> = Map(),
}
  claim every number, _ in @marked { not @kept.has(number) }

pub Descriptors is Equal

pub fn Descriptors.new() -> Descriptors { Descriptors {} }

// Returns the descriptor that's open at this number, which may be any integer.
pub fn Descriptors.get(self, number: Int) -> Descriptor? {
  claim if number < 0 { result is none }

  if number < 0 { return none }
  if @marked.get(number) is some(file) { return Descriptor { file, close_on_exec: true } }
  Descriptor { file: try @kept.get(number) }
}

// Returns the numbers that are open, lowest first.
pub fn Descriptors.numbers(self) -> List<DescriptorNumber> {
  (@kept.keys() + @marked.keys()).sorted()
}

// Opens a descriptor at this number, as `dup2` does, and returns any that it displaced.
pub fn Descriptors.put(
  edit self,
  number: DescriptorNumber,
  descriptor: Descriptor,
) -> ignorable Descriptor? {
  claim @get(number) == descriptor and result == (old self).get(number)
  claim @differ_only_in(number, old self)

  displaced = @close(number)
  if descriptor.close_on_exec {
    @marked[number] = descriptor.file
  } else {
    @kept[number] = descriptor.file
  }

  displaced
}

// Closes a descriptor and returns it, if it was open.
pub fn Descriptors.close(edit self, number: Int) -> ignorable Descriptor? {
  claim @get(number) is none and result == (old self).get(number)
  claim @differ_only_in(number, old self)

  closed = try @get(number)
  @kept.swap_remove(number)
  @marked.swap_remove(number)
  closed
}

// Closes the marked descriptors, and returns the file that each number had.
internal fn Descriptors.close_marked(edit self) -> Map<DescriptorNumber, OpenFile> {
  claim @are_unmarked_ones_of(old self) and (old self).has_marked_files(result)

  replace(edit @marked, Map())
}

// Whether every descriptor but this one is as it was in `former`.
pub spec fn Descriptors.differ_only_in(self, number: Int, former: Descriptors) -> Bool {
  every other: DescriptorNumber { other == number or @get(other) == former.get(other) }
}

// Whether this table has every unmarked descriptor of `former`, and nothing else.
pub spec fn Descriptors.are_unmarked_ones_of(self, former: Descriptors) -> Bool {
  every number: DescriptorNumber {
    if former.get(number) is some(descriptor) and not descriptor.close_on_exec {
      @get(number) == descriptor
    } else {
      @get(number) is none
    }
  }
}

// Whether `files` has the file of every marked descriptor, and nothing else.
pub spec fn Descriptors.has_marked_files(self, files: Map<DescriptorNumber, OpenFile>) -> Bool {
  every number: DescriptorNumber {
    if @get(number) is some(descriptor) and descriptor.close_on_exec {
      files.get(number) == descriptor.file
    } else {
      files.get(number) is none
    }
  }
}
