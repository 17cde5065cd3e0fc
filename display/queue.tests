import ./cells { parse }

type Step = add_last(Text) | add_first(Text) | skip(u8)

test "a queue agrees with a plain list" (steps: List<Step>) {
  var queue = Queue.new(), model = List<Cell>()
  for step in steps {
    match step {
      :add_last(text) => {
        queue.add_last(parse(text))
        model = model + parse(text)
      }
      :add_first(text) => {
        queue.add_first(parse(text))
        model = parse(text) + model
      }
      :skip(most) => {
        count = min(Int(most), model.size)
        queue.skip(count)
        model.remove_range(0, count)
      }
    }

    expect queue.text() == model
  }
}
