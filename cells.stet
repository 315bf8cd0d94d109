// Up to 64 values, each of which stays in its cell until it's taken out.
//
// The cells come in small blocks that all have the same size. So little room goes unused, growing
// copies nothing, and a block that one leaf frees suits any other.

import ./bits { has_bit }
import ./sums { Lane, lanes }

const block_size = 8

pub type Cells<T: Owned> { used: u64, blocks: [Box<[T?; block_size]>?; lanes / block_size] }
  // A cell's bit is set just if it has a value.
  claim every cell in 0..lanes { has_bit(@used, cell) == (@get(cell) is not none) }

pub spec fn Cells.get(self, cell: Int) -> T? {
  if 0 <= cell < lanes and @blocks[cell / block_size] is some(block) {
    block[cell % block_size]
  } else {
    none
  }
}

pub fn Cells.new() -> Cells<T> {
  claim result.size() == 0

  Cells { blocks: [none; lanes / block_size], used: 0 }
}

pub fn Cells.size(self) -> Size { @used.count_ones() }

pub fn Cells.at(self, cell: Lane) -> edit T {
  edit block = @blocks[cell / block_size] else panic("the cell is in use")
  block[cell % block_size] else panic("the cell is in use")
}

// Puts a value in the first free cell, and returns that cell.
internal fn Cells.add(edit self, take value: T) -> Lane {
  proved require @size() < lanes
  claim (old self).get(result) is none and identical(@get(result), some(value))
  claim every cell in 0..lanes {
    cell == result or identical(@get(cell), (old self).get(cell))
  }

  claim @size() == (old self).size() + 1
  claim never panics

  cell = (~@used).trailing_zeros()
  @used |= u64(1) << cell
  edit place = @blocks[cell / block_size]
  if place is none { place = Box<[T?; block_size]>.of([none; block_size]) }
  edit block = place else panic("the block was just made")
  block[cell % block_size] = value
  cell
}

internal fn Cells.remove(edit self, cell: Lane) -> T {
  proved require @get(cell) is not none
  claim identical(some(result), (old self).get(cell)) and @get(cell) is none
  claim every other in 0..lanes {
    other == cell or identical(@get(other), (old self).get(other))
  }

  claim @size() == (old self).size() - 1
  claim never panics

  edit block = @blocks[cell / block_size] else panic("the cell is in use")
  value = block[cell % block_size].take() else panic("the cell is in use")
  @used ^= u64(1) << cell

  if is_block_empty(@used, cell / block_size) { @blocks[cell / block_size] = none }
  value
}

inline fn is_block_empty(used: u64, block: Size) -> Bool {
  proved require block < lanes / block_size
  claim every cell in 0..lanes {
    if result and cell / block_size == block { not has_bit(used, cell) }
  }

  claim never panics

  (used >> (block * block_size)) % (1 << block_size) == 0
}

// Starts to load what it takes to find a cell.
pub fn Cells.prefetch_blocks(self) { @blocks.prefetch(0) }

pub fn Cells.prefetch(self, cell: Lane) {
  if @blocks[cell / block_size] is some(block) { block.prefetch(cell % block_size) }
}
