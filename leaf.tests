// A leaf can be filled with any number of different keys. A u8 chooses a lane.
type SmallKey = Int where 0 <= it < lanes

type Step =
  | add(SmallKey, u16)
  | fill(SmallKey)
  | remove(u8)
  | reweigh(u8, u16)
  | split_and_append(u8)

fn expect_same(leaf: Leaf<Int, Text>, model: [Entry<Int, Text>]) {
  expect leaf.size == model.size and leaf.sums.total() == model.sum(entry => entry.weight)
  for at, entry in model {
    expect leaf.entry(at) == entry and leaf.sums.weight(at) == entry.weight
    expect leaf.lane_of(entry.id()) == at
    expect leaf.tally_before(at + 1).pickable == model[..at + 1].count(other => other.weight > 0)
  }

  for key in -1..=lanes {
    expect leaf.place_of(Edge.before(key)) == model.count(entry => entry.key < key)
    expect leaf.place_of(Edge.after(key)) == model.count(entry => entry.key <= key)
  }
}

test "a leaf behaves like a sorted list" (steps: List<Step>) {
  var leaf = Leaf<Int, Text>.new(), model = List<Entry<Int, Text>>()
  for number, step in steps {
    match step {
      :add(key, weight) => if model.size < max_items {
        add_to_both(edit leaf, edit model, key, weight, number * lanes)
      }
      :fill(highest) => for n in model.size..max_items {
        add_to_both(edit leaf, edit model, n % (highest + 1), n % 3, number * lanes + n)
      }
      :remove(choice) => if not model.is_empty() {
        at = Int(choice) % model.size
        id = model[at].id()
        expect leaf.remove(at) == model.remove(at)
        expect leaf.lane_of(id) is none
      }
      :reweigh(choice, weight) => if not model.is_empty() {
        at = Int(choice) % model.size
        expect leaf.set_weight(at, weight) == replace(edit model[at].weight, weight)
        expect leaf.set_value(at, "changed") == replace(edit model[at].value, "changed")
      }
      :split_and_append(choice) => if model.size > 1 {
        at = 1 + Int(choice) % (model.size - 1)
        rest = leaf.split_off(at)
        expect_same(leaf, model[..at])
        expect_same(rest, model[at..])
        leaf.append(rest)
      }
    }

    expect_same(leaf, model)
  }
}

fn add_to_both(
  edit leaf: Leaf<Int, Text>,
  edit model: List<Entry<Int, Text>>,
  key: Int,
  weight: Weight,
  serial: Size,
) {
  entry = Entry<Int, Text> { key, value: "entry {serial}", weight, serial }
  at = model.count(other => other.key <= key)
  expect leaf.would_end_with(key) == (at == model.size)
  if at == model.size and serial % 2 == 0 { leaf.push(entry) } else { leaf.add(entry) }
  model.insert(at, entry)
}

test "entries that share a key and a tag are told apart" {
  serials = List.filled_by(1000, n => n).filter(serial => tag_of(serial) == tag_of(0))
  expect serials.size > 2

  var leaf = Leaf<Int, Text>.new(), model = List<Entry<Int, Text>>()
  for serial in serials[1..] { add_to_both(edit leaf, edit model, 5, 1, serial) }
  expect_same(leaf, model)
  expect leaf.lane_of(Id { key: 5, serial: 0 }) is none
}
