// Up to 64 values, each of which stays in its cell until it's taken out.
//
// The cells come in small blocks that all have the same size. So little room goes unused, growing
// copies nothing, and a block that one leaf frees suits any other.

import ./sums { Lane, lanes }

const block_size = 8

pub type Cells<T: Owned> { used: u64, blocks: [Box<[T?; block_size]>?; lanes / block_size] }

// A cell's bit is set just if it has a value.
pub spec fn Cells.is_valid(self) -> Bool {
  every cell in 0..lanes {
    @has(cell)
      == (@blocks[cell / block_size] is some(block) and block[cell % block_size] is not none)
  }
}

pub fn Cells.new() -> Cells<T> { Cells { blocks: [none; lanes / block_size], used: 0 } }

pub fn Cells.size(self) -> Size { @used.count_ones() }

pub fn Cells.has(self, cell: Lane) -> Bool { (@used >> cell) & 1 == 1 }

pub fn Cells.at(self, cell: Lane) -> edit T {
  edit block = @blocks[cell / block_size] else panic("the cell is in use")
  block[cell % block_size] else panic("the cell is in use")
}

// Puts a value in the first free cell, and returns that cell.
pub fn Cells.add(edit self, take value: T) -> Lane {
  cell = (~@used).trailing_zeros()
  @used |= u64(1) << cell
  edit place = @blocks[cell / block_size]
  if place is none { place = Box<[T?; block_size]>.of([none; block_size]) }
  edit block = place else panic("the block was just made")
  block[cell % block_size] = value
  cell
}

pub fn Cells.remove(edit self, cell: Lane) -> T {
  edit block = @blocks[cell / block_size] else panic("the cell is in use")
  value = block[cell % block_size].take() else panic("the cell is in use")
  @used ^= u64(1) << cell
  if (@used >> (cell / block_size * block_size)) % (1 << block_size) == 0 {
    @blocks[cell / block_size] = none
  }

  value
}

// Starts to load what it takes to find a cell.
pub fn Cells.prefetch_blocks(self) { @blocks.prefetch(0) }

pub fn Cells.prefetch(self, cell: Lane) {
  if @blocks[cell / block_size] is some(block) { block.prefetch(cell % block_size) }
}
