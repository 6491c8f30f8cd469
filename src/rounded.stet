// Every hole's temperatures in one month, as they're printed: to a thousandth of a degree. There
// can be many millions in a plan, so a hole's wall and fluid share four bytes.
import parallel
import ./ground { Ground }
import ./simd_math { lanes }
import ./tiling { Tiling }

// A temperature in thousandths. One below 0 is counted down from -1, which stands for "-0.000".
pub type Code = Int where -273_151 <= it <= 1_000_000

// A wall's code is its fluid's, less its group's offset, give or take less than half of this.
const corrections = 8

pub type Rounded {
  offsets: List<Int>,                 // for each group, in thousandths
  by_part: List<List<[i32; lanes]>>,  // the fluid's code and the wall's correction, for each tile
}

// For a report that doesn't list the holes.
pub fn Rounded.empty() -> Rounded { Rounded { offsets: [], by_part: [] } }

pub fn Rounded.new(ground: Ground) -> Rounded {
  offsets = ground.offsets.map(offset => (1000.0 * offset).round())
  parts = ground.tables.tiling.parts
  Rounded {
    by_part: parallel.filled_by(
      parts.size - 1,
      part => pack(ground, parts[part], parts[part + 1], offsets),
    ),
    offsets: offsets.map(
      offset => offset.to_int() else panic("both temperatures are within limits")
    ),
  }
}

simd fn pack(ground: Ground, first: Size, end: Size, offsets: [F64]) -> List<[i32; lanes]> {
  var packed = List.filled(end - first, [i32(0); lanes])
  for index, edit out in packed {
    (readings, groups) =
      (ground.readings(first + index), ground.tables.tiling.tiles[first + index].groups)
    var numbers = simd_math.zeros
    for lane in 0..lanes { numbers[lane] = offsets[groups[lane]] }
    for lane in 0..lanes {
      (wall, fluid) = (code_of(readings.wall_c[lane]), code_of(readings.fluid_c[lane]))
      numbers[lane] =
        fluid * F64(corrections) + (wall - fluid + numbers[lane] + F64(corrections / 2))
    }

    for lane in 0..lanes {
      out[lane] = i32(
        numbers[lane].to_int(i32.min_value(), i32.max_value())
          else panic("a temperature is within limits")
      )
    }
  }

  packed
}

// Rounds as to_fixed does: the exact value, with ties away from 0.
inline fn code_of(celsius: F64) -> F64 {
  size = celsius.abs()
  nearest = (1000.0 * size + 0.5).floor()

  // That product was itself rounded, perhaps up to a tie.
  thousandths = if size.mul_add(1000.0, 0.5 - nearest) < 0.0 { nearest - 1.0 } else { nearest }
  if celsius < 0.0 { -1.0 - thousandths } else { thousandths }
}

// Where a hole's temperatures are in each month.
pub data Address { part: Size, tile: Size, lane: Size, group: Size }

pub fn addresses(tiling: Tiling) -> List<Address> {
  tiling.places.map(place => {
    part = tiling.parts.partition_point(first => first <= place.tile) - 1
    group = tiling.tiles[place.tile].groups[place.lane]
    Address { part, tile: place.tile - tiling.parts[part], lane: place.lane, group }
  })
}

// Returns the codes of a hole's wall and its fluid.
pub inline fn Rounded.codes(self, address: Address) -> (Code, Code) {
  number = Int(@by_part[address.part][address.tile][address.lane])
  (fluid, correction) = (number.floor_div(corrections), number.floor_mod(corrections))
  (Code(fluid - @offsets[address.group] + correction - corrections / 2), Code(fluid))
}

// Up to seven bytes of text, with their count in the top byte.
fn word_of(text: Str) -> u64 { text.bytes.load_le64_padded() | (u64(text.size) << 56) }

// "0." to "1000.", and then "-0." to "-273.".
const whole_parts: List<u64> = List.filled_by(1001 + 274, index => {
  word_of(if index <= 1000 { "{index}." } else { "-{index - 1001}." })
})

const fractions: List<u32> = List.filled_by(1000, index => u32.wrap(word_of(index.zero_pad(3))))

// The most that `write` touches.
pub const max_written = 9

// Writes a temperature and then a separator at `at`, and returns where they end.
pub inline fn write(edit out: [u8], at: Size, code: Code, separator: u8) -> Size {
  thousandths = u32(if code < 0 { 1_001_000 - 1 - code } else { code })
  whole = whole_parts[Int(thousandths / 1000)]
  out.store_le64(at, whole)
  point = at + Int(whole >> 56)
  out.store_le32(point, fractions[Int(thousandths % 1000)] | (u32(separator) << 24))
  point + 4
}
