// A u8 chooses an item. Two or three large weights don't fit in 16 bits.
type Step = insert(u8, u16) | insert_many(u8) | remove(u8) | change(u8, u16)

test "compact sums behave like a list of weights" (steps: List<Step>) {
  var sums = CompactSums.new(), weights = List<Int>()
  for step in steps {
    match step {
      :insert(choice, weight) => if weights.size < max_items {
        at = Int(choice) % (weights.size + 1)
        sums.insert(at, weight)
        weights.insert(at, weight)
      }
      :insert_many(count) => for n in 0..min(Int(count), max_items - weights.size) {
        sums.insert(weights.size, n % 3)
        weights.push(n % 3)
      }
      :remove(choice) => if not weights.is_empty() {
        at = Int(choice) % weights.size
        sums.remove(at)
        weights.remove(at)
      }
      :change(choice, weight) => if not weights.is_empty() {
        at = Int(choice) % weights.size
        sums.add(at, Int(weight) - weights[at])
        weights[at] = weight
      }
    }

    expect sums.total() == weights.sum()
    for at, weight in weights {
      start = weights[..at].sum()
      expect sums.start(at) == start and sums.weight(at) == weight
      if weight > 0 {
        expect sums.holder(start) == at and sums.holder(start + weight - 1) == at
      }
    }
  }
}

test "compact sums stay narrow until their total needs a 17th bit" {
  var sums = CompactSums.new()
  sums.insert(0, 65_535)
  expect sums.wide is none and sums.holder(65_534) == 0
  sums.insert(1, 1)
  expect sums.wide is not none and sums.holder(65_535) == 1
  sums.add(0, Int.max_value() - 65_536)
  expect sums.total() == Int.max_value() and sums.holder(Int.max_value() - 1) == 1
}

fn sums_of(weights: [Int]) -> Sums<lanes> {
  var sums = Sums<lanes>.single(weights[0])
  for at in 1..weights.size { sums.insert(at, weights[at]) }
  sums
}

test "dividing, joining and splitting keep each ticket's place" {
  var sums = sums_of([5, 7, 9])
  sums.divide(1, 3)
  expect sums.starts == sums_of([5, 3, 4, 9]).starts
  sums.join(2)
  expect sums.starts == sums_of([5, 3, 13]).starts
  expect sums.split_off(1).starts == sums_of([3, 13]).starts
  expect sums.starts == sums_of([5]).starts
}

test "the last item of a full row can be made and removed" {
  var sums = sums_of([2; max_items - 1])
  sums.divide(max_items - 2, 1)
  expect sums.holder(sums.total() - 1) == max_items - 1
  sums.remove(max_items - 1)
  expect sums.total() == 2 * max_items - 3
}
