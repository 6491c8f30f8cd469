// Every hole's temperatures in one month, as they're printed: to a thousandth of a degree. There
// can be many millions in a plan, so a hole's wall and fluid share four bytes.
import masks
import parallel
import ./ground { Ground }
import ./simd_math { lanes }
import ./tiling { Tiling }

// A temperature in thousandths. One below 0 is counted down from -1, which stands for "-0.000".
pub type Code = Int where -273_151 <= it <= 1_000_000

// A wall's code is its fluid's, less its group's offset, give or take a correction of up to 3.
const correction_bits = 3
const corrections = 1 << correction_bits

// Adding this to a small whole number leaves the number in the float's low bits. Unlike to_int,
// that takes one instruction for a whole row.
const integer_bias = 6_755_399_441_055_744.0

pub type Rounded {
  offsets: List<Int>,           // for each group, in thousandths
  by_tile: List<[i32; lanes]>,  // each hole's fluid code, and its wall's correction
}

// For a report that doesn't list the holes.
pub fn Rounded.empty() -> Rounded { Rounded { offsets: [], by_tile: [] } }

pub fn Rounded.new(ground: Ground) -> Rounded {
  offsets = ground.offsets.map(offset => (1000.0 * offset).round())
  parts = ground.tables.tiling.parts
  var by_tile = List.filled(ground.tables.tiles.size, [i32(0); lanes])
  parallel.parts(
    edit by_tile,
    parts,
    (part, edit out) => pack(ground, parts[part], offsets, edit out),
  )
  Rounded {
    offsets: offsets.map(
      offset => offset.to_int() else panic("both temperatures are within limits")
    ),
    by_tile,
  }
}

simd fn pack(ground: Ground, first: Size, offsets: [F64], edit by_tile: [[i32; lanes]]) {
  for index, edit out in by_tile {
    (readings, tile) = (ground.readings(first + index), ground.tables.tiling.tiles[first + index])
    var offset = simd_math.zeros
    for lane in 0..lanes { offset[lane] = offsets[tile.groups[lane]] }
    for lane in 0..lanes {
      (wall, fluid) = (code_of(readings.wall_c[lane]), code_of(readings.fluid_c[lane]))
      correction = wall - fluid + offset[lane] + F64(corrections / 2)
      out[lane] = i32.wrap((fluid * F64(corrections) + correction + integer_bias).bits())
    }
  }
}

// Rounds as to_fixed does: the exact value, with ties away from 0.
inline fn code_of(celsius: F64) -> F64 {
  size = celsius.abs()
  nearest = (1000.0 * size + 0.5).floor()

  // That product was itself rounded, perhaps up to a tie.
  thousandths = if size.mul_add(1000.0, 0.5 - nearest) < 0.0 { nearest - 1.0 } else { nearest }
  if celsius < 0.0 { -1.0 - thousandths } else { thousandths }
}

// Where a hole's temperatures are in each month.
pub data Address { tile: u32, lane: masks.Lane16, group: u32 }

pub fn addresses(tiling: Tiling) -> List<Address> {
  tiling.places.map(place => Address {
    tile: u32(place.tile),
    lane: place.lane,
    group: u32(tiling.tiles[place.tile].groups[place.lane]),
  })
}

// Holes are read out of order, which is slow unless the month is already in the cache.
pub fn Rounded.prefetch(self) {
  for tile in 0..@by_tile.size { @by_tile.prefetch(tile) }
}

// Returns the codes of a hole's wall and its fluid.
pub inline fn Rounded.codes(self, address: Address) -> (Code, Code) {
  number = Int(@by_tile[Int(address.tile)][address.lane])
  (fluid, correction) = (number >> correction_bits, number & (corrections - 1))
  (Code(fluid - @offsets[Int(address.group)] + correction - corrections / 2), Code(fluid))
}

// Up to seven bytes of text, with their count in the top byte.
fn word_of(text: Str) -> u64 { text.bytes.load_le64_padded() | (u64(text.size) << 56) }

// "0." to "1000.", and then "-0." to "-273.".
const whole_parts: List<u64> = List.filled_by(1001 + 274, index => {
  word_of(if index <= 1000 { "{index}." } else { "-{index - 1001}." })
})

const fractions: List<u32> = List.filled_by(1000, index => u32.wrap(word_of(index.zero_pad(3))))

// The most that `write` touches.
pub const max_written = 9

// Writes a temperature and then a separator at `at`, and returns where they end.
pub inline fn write(edit out: [u8], at: Size, code: Code, separator: u8) -> Size {
  thousandths = u32(if code < 0 { 1_001_000 - 1 - code } else { code })
  whole = whole_parts[Int(thousandths / 1000)]
  out.store_le64(at, whole)
  point = at + Int(whole >> 56)
  out.store_le32(point, fractions[Int(thousandths % 1000)] | (u32(separator) << 24))
  point + 4
}
