fn numbered(serial: Int, weight: Weight = 1) -> Entry<Int, Text> {
  Entry { key: 0, value: "entry {serial}", weight, serial }
}

fn Tree.height(self) -> Int {
  node = @root else return 0
  1 + max(node.left.height(), node.right.height())
}

// A step's first number chooses a position, and its second is a weight.
type Step = insert(u8, u8) | remove(u8) | change(u8, u8)

test "it behaves like a List" (steps: List<Step>) {
  var tree = Tree<Int, Text>.empty(), model = List<Entry<Int, Text>>()
  for serial, step in steps {
    match step {
      :insert(choice, weight) => {
        position = Int(choice) % (model.size + 1)
        tree.insert(position, numbered(serial, weight))
        model.insert(position, numbered(serial, weight))
      }
      :remove(choice) => if not model.is_empty() {
        position = Int(choice) % model.size
        expect tree.remove(position) == model.remove(position)
      }
      :change(choice, weight) => if not model.is_empty() {
        position = Int(choice) % model.size
        expect tree.set_weight(position, weight) == replace(edit model[position].weight, weight)
        expect tree.set_value(position, "changed") == replace(edit model[position].value, "changed")
      }
    }

    expect tree.size == model.size and tree.weight == model.sum(entry => entry.weight)
  }

  for position, entry in model { expect tree.at(position) == entry }
}

test "it stays shallow when every entry goes to the front, the middle or the back" {
  halves = each(0, 1, 2)
  var tree = Tree<Int, Text>.empty()
  for serial in 0..1000 { tree.insert(tree.size * halves / 2, numbered(serial)) }

  // Each level leaves at most three quarters of the entries.
  expect tree.height() <= 24
}

test "it gets shallower as entries are removed" {
  var tree = Tree<Int, Text>.empty()
  for serial in 1..=4096 { tree.insert(tree.size, numbered(serial)) }

  // What's left would be a chain down the left edge if removals didn't rebalance.
  for serial in reverse 1..=4096 {
    if serial & (serial - 1) != 0 { _ = tree.remove(serial - 1) }
  }

  expect tree.size == 13 and tree.height() <= 7
}
