// Many short lists of numbers, stored end to end in one array. This is the "compressed sparse row"
// layout, which takes four bytes for each number and four for each list.
import parallel

// Transposing cuts the rows, and then the columns, into this many shares for the threads.
const share_count = 64

// Row i is items[starts[i]..starts[i + 1]].
pub type Rows { pub readonly starts: List<u32> = [0], pub readonly items: List<u32> = [] }

type Cell { row: u32, column: u32 }

pub fn Rows.new() -> Rows { Rows {} }

pub inline fn Rows.count(self) -> Int { @starts.size - 1 }

pub inline fn Rows.row(self, index: Int) -> [u32] { @items[@starts[index]..@starts[index + 1]] }

pub fn Rows.push(edit self, row: [u32]) {
  @items.extend(row)
  @starts.push(u32(@items.size))
}

pub fn Rows.append(edit self, more: Rows) {
  offset = u32(@items.size)
  @items.extend(more.items)
  for start in more.starts[1..] { @starts.push(offset + start) }
}

// Returns a row for each number below column_count, which lists the rows that have it, in order.
//
// Threads can't all write to one array. So each first sorts its share of the cells by the share of
// the result that they belong to, and then each builds one share of the result.
pub fn Rows.transposed(self, column_count: Size) -> Rows {
  shift = (column_count / share_count).bit_width()
  width = 1 << shift
  outboxes = parallel.filled_by(share_count, share => {
    var outbox = List.filled(share_count, List<Cell>())
    for row in @count() * share / share_count..@count() * (share + 1) / share_count {
      for column in @row(row) { outbox[column >> shift].push(Cell { row: u32(row), column }) }
    }

    outbox
  })

  pieces = parallel.filled_by(column_count.ceil_div(width), share => {
    first = share * width
    collect_columns(outboxes, share, first, min(width, column_count - first))
  })

  var whole = Rows()
  whole.items.reserve(@items.size)
  for piece in pieces { whole.append(piece) }
  whole
}

// Does a counting sort of one share's cells, whose columns begin at `first`.
fn collect_columns(outboxes: [List<List<Cell>>], share: Int, first: Int, count: Int) -> Rows {
  var starts = List.filled(count + 1, u32(0))
  for outbox in outboxes {
    for cell in outbox[share] { starts[cell.column - first + 1] += 1 }
  }

  for column in 0..count { starts[column + 1] += starts[column] }

  var items = List.filled(starts[count], u32(0)), next = copy starts
  for outbox in outboxes {
    for cell in outbox[share] {
      items[next[cell.column - first]] = cell.row
      next[cell.column - first] += 1
    }
  }

  Rows { starts, items }
}
