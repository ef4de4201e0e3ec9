type Block = Int where 0 <= it < 5
type Step = touch(Block) | remove(Block)

test "the queue agrees with a plain list" (steps: List<Step>) {
  var recency = Recency.new(), model = List<Int>()
  recency.cover(5)
  for step in steps {
    match step {
      :touch(block) => {
        recency.touch(block)
        model.retain(other => other != block)
        model.push(block)
      }
      :remove(block) => {
        recency.remove(block)
        model.retain(other => other != block)
      }
    }

    expect recency.oldest() == model.first() and recency.newest() == model.last()
    for at, block in model {
      expect recency.after(block) == model.get(at + 1)
      for hint in [none, model.last(), block] {
        expect recency.first_where(other => model[at..].has(other), hint) == block
      }
    }
  }
}
