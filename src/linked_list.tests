type Item = Int where 0 <= it < 5
type Step = put_last(Item) | remove(Item)

test "a linked list agrees with a plain list" (steps: List<Step>) {
  var list = LinkedList.new(), model = List<Int>()
  list.cover(5)
  for step in steps {
    match step {
      :put_last(item) => {
        list.put_last(item)
        model.retain(other => other != item)
        model.push(item)
      }
      :remove(item) => {
        list.remove(item)
        model.retain(other => other != item)
      }
    }

    expect list.first() == model.first() and list.last() == model.last()
    for at, item in model {
      expect list.after(item) == model.get(at + 1)
      for hint in [none, model.last(), item] {
        expect list.first_where(other => model[at..].has(other), hint) == item
      }
    }
  }
}
