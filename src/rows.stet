// Helpers for vector code. A row is a small array that a `simd fn` keeps in one register.
import cpu/simd
import cpu/simd512
import ./nets { is_head }

pub const lanes = 16

pub type Lane = Int where 0 <= it < lanes
pub type Row = [u32; lanes]

// A `simd fn` calls this to get the widest vectors that the processor has, and their gathers.
pub inline fn use_vectors() {
  simd512.enable()
  simd.enable_gathers()
}

pub inline fn row_of<T: Plain>(zero: T, item: fn(Lane) -> T) -> [T; lanes] {
  var row = [zero; lanes]
  for k in 0..lanes { row[k] = item(k) }
  row
}

pub inline fn load<T: Plain>(items: [T], at: Int) -> [T; lanes] {
  some_items = items[at..at + lanes]
  var row = [some_items[0]; lanes]
  for k in 0..lanes { row[k] = some_items[k] }
  row
}

pub inline fn store<T: Plain>(edit items: [T], at: Int, row: [T; lanes]) {
  edit some_items = items[at..at + lanes]
  for k in 0..lanes { some_items[k] = row[k] }
}

pub inline fn look_up(table: [u32], indexes: Row) -> Row {
  var row = [u32(0); lanes]
  for k in 0..lanes { row[k] = table[indexes[k]] }
  row
}

// Looks up each of a row of a net's words that's a pin, and leaves the heads as they are.
pub inline fn look_up_pins(table: [u32], words: Row) -> Row {
  found = look_up(table, row_of(u32(0), k => if is_head(words[k]) { 0 } else { words[k] }))
  row_of(u32(0), k => if is_head(words[k]) { words[k] } else { found[k] })
}

// Buffers only grow, and keep spare items at their ends, so that whole rows can be stored.
pub inline fn make_room<T: Plain>(edit list: List<T>, size: Int, filler: T) {
  if list.size < size { list.grow_to(size + size / 2, filler) }
}
