type Number = Int where 0 <= it < 4
type Step = put(Number, Descriptor) | close(Number) | close_marked

test "the table agrees with a plain array" (steps: List<Step>) {
  var descriptors = Descriptors(), model: List<Descriptor?> = [none, none, none, none]
  for step in steps {
    match step {
      :put(number, descriptor) => {
        expect descriptors.put(number, descriptor) == model[number]
        model[number] = descriptor
      }
      :close(number) => {
        expect descriptors.close(number) == model[number]
        model[number] = none
      }
      :close_marked => {
        var closed = Map<DescriptorNumber, OpenFile>()
        for number in 0..4 {
          if model[number] is some(descriptor) and descriptor.close_on_exec {
            closed[number] = descriptor.file
            model[number] = none
          }
        }

        expect descriptors.close_marked() == closed
      }
    }

    expect [0, 1, 2, 3].map(number => descriptors.get(number)) == model
    expect descriptors.numbers()
      == [DescriptorNumber(0), 1, 2, 3].filter(number => model[number] is not none)
  }
}
