// One tile's table for one band: a row for each group and term. Reading these is most of a plan's
// work, so each row is kept only as precisely as it needs to be.
import ./simd_math { FaintRow, Row, in_lane, lanes, plain_sum }

// A row's size is measured against how a hole warms itself. Below the first of these sizes, single
// precision is enough for it, and below the other it's left out.
const faint_size = 1.5e-6
const negligible_size = 3e-14

// Where a row's multipliers are in a Strip: the lane, plus 16 times the run of months.
type Slot = u32

data Rows<T> { slots: List<Slot>, rows: List<[T; lanes]> }

pub type Table { term_count: Size, strong: Rows<F64>, faint: Rows<F32> }

// The multipliers for a few months, by row of groups, then by term, and then by month. A row has a
// lane for each group. Both lists have them all.
pub data Strip { sums: List<Row>, faint_sums: List<FaintRow> }

// It has room for the rows of this many groups.
pub fn Table.new(term_count: Size, groups: Size) -> Table {
  Table {
    term_count,
    strong: with_room(term_count * groups),
    faint: with_room(term_count * groups),
  }
}

fn with_room<T: Plain>(count: Size) -> Rows<T> {
  var made = Rows<T> { slots: [], rows: [] }
  made.slots.reserve_exact(count)
  made.rows.reserve_exact(count)
  made
}

pub inline fn Table.add(edit self, group: Size, term: Size, row: Row, size: F64) {
  slot = @slot_of(group, term)
  if size > faint_size {
    @strong.slots.push(slot)
    @strong.rows.push(row)
  } else if size > negligible_size {
    @faint.slots.push(slot)
    @faint.rows.push(simd_math.narrowed(row))
  }
}

pub fn Table.shrink_to_fit(edit self) {
  @strong.slots.shrink_to_fit()
  @strong.rows.shrink_to_fit()
  @faint.slots.shrink_to_fit()
  @faint.rows.shrink_to_fit()
}

// Calls `visit` with the group and the term of each row.
pub inline fn Table.each_row(self, visit: fn(Size, Size, Row)) {
  for index, slot in @strong.slots { visit(@group_of(slot), @term_of(slot), @strong.rows[index]) }
  for index, slot in @faint.slots {
    visit(@group_of(slot), @term_of(slot), simd_math.widened(@faint.rows[index]))
  }
}

inline fn Table.slot_of(self, group: Size, term: Size) -> Slot {
  // A row is read back as the group and the term that it was added for.
  claim if term < @term_count <= u32.max_value() {
    @group_of(result) == group and @term_of(result) == term
  }

  Slot((group / lanes * @term_count + term) * lanes + group % lanes)
}

inline fn Table.group_of(self, slot: Slot) -> Size {
  Int(slot / lanes / u32(@term_count) * lanes + slot % lanes)
}

inline fn Table.term_of(self, slot: Slot) -> Size { Int(slot / lanes % u32(@term_count)) }

// Rows are taken this many bytes at a time, which stay in the fastest cache for all the strips.
const run_bytes = 8192

// Adds the table times each strip to `n` rows of `out`. Meanwhile it fetches the start of `next`.
pub inline fn Table.multiply<n>(self, strips: [Strip], next: Table, edit out: [Row]) {
  each_run(@strong, next.strong, run_bytes / (8 * lanes), (slots, rows, ahead) => {
    for index, strip in strips {
      totals = product<F64, n>(slots, rows, strip.sums, share_of(ahead, index, strips.size))
      simd_math.add_rows(edit out.chunk(index, n), totals)
    }
  })

  each_run(@faint, next.faint, run_bytes / (4 * lanes), (slots, rows, ahead) => {
    for index, strip in strips {
      totals = product<F32, n>(slots, rows, strip.faint_sums, share_of(ahead, index, strips.size))
      edit months = out.chunk(index, n)
      for month in 0..n {
        for lane in 0..lanes { months[month][lane] += F64(totals[month][lane]) }
      }
    }
  })
}

// Calls `visit` with each run's slots and rows, and with the rows of the run after it.
inline fn each_run<T: Plain>(
  own: Rows<T>,
  next: Rows<T>,
  size: Size,
  visit: fn([Slot], [[T; lanes]], [[T; lanes]]),
) {
  for first in 0..own.rows.size by size {
    end = min(first + size, own.rows.size)
    ahead = if end < own.rows.size { own.rows[end..] } else { next.rows[..] }
    visit(own.slots[first..end], own.rows[first..end], ahead.first_items(size))
  }
}

inline fn share_of<T>(items: [T], index: Size, count: Size) -> [T] {
  if count == 1 {
    items
  } else {
    items[items.size * index / count..items.size * (index + 1) / count]
  }
}

spec fn multiplier<T: Float>(sums: [[T; lanes]], slot: Slot, month: Int, months: Int) -> T {
  if sums.get(Int(slot) / lanes * months + month) is some(row) {
    row[Int(slot) % lanes]
  } else {
    T(0)
  }
}

// Whether each month's total is the plain sum of the rows, each times its own slot's multiplier.
spec fn is_product<T: Float>(
  slots: [Slot],
  rows: [[T; lanes]],
  sums: [[T; lanes]],
  totals: [[T; lanes]],
) -> Bool {
  every month, total in totals {
    multipliers = slots.map(slot => multiplier(sums, slot, month, totals.size))
    every lane in 0..lanes {
      identical(total[lane], plain_sum(multipliers, in_lane(rows, lane)))
    }
  }
}

inline fn product<T: Float, n>(
  slots: [Slot],
  rows: [[T; lanes]],
  sums: [[T; lanes]],
  ahead: [[T; lanes]],
) -> [[T; lanes]; n] {
  require slots.size == rows.size

  claim is_product(slots, rows, sums, result)

  var totals = [[T(0); lanes]; n]
  for index, slot in slots {
    if ahead.get(index) is some(row) {
      row.prefetch(0)
      row.prefetch(lanes / 2)
    }

    (by_month, lane) = (sums.chunk(Int(slot) / lanes, n), Int(slot) % lanes)
    simd_math.add_outer(edit totals, rows[index], month => by_month[month][lane])
  }

  totals
}
