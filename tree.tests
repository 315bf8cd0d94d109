fn numbered(serial: Int, weight: Weight = 1) -> Entry<Int, Text> {
  Entry { key: 0, value: "entry {serial}", weight, serial }
}

fn Tree.height(self) -> Int {
  node = @root else return 0
  1 + max(node.left.height(), node.right.height())
}

type Step = insert(u8, u8)

test "it behaves like a List" (steps: List<Step>) {
  var tree = Tree<Int, Text>.empty(), model = List<Entry<Int, Text>>()
  for serial, step in steps {
    match step {
      :insert(choice, weight) => {
        position = Int(choice) % (model.size + 1)
        tree.insert(position, numbered(serial, weight))
        model.insert(position, numbered(serial, weight))
      }
    }

    expect tree.size == model.size and tree.weight == model.sum(entry => entry.weight)
  }

  for position, entry in model { expect tree.at(position) == entry }
}

test "it stays shallow when every entry goes to the front, the middle or the back" {
  halves = each(0, 1, 2)
  var tree = Tree<Int, Text>.empty()
  for serial in 0..1000 { tree.insert(tree.size * halves / 2, numbered(serial)) }

  // Each level leaves at most three quarters of the entries.
  expect tree.height() <= 24
}
