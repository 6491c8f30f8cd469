// Every hole's temperatures in one month, as they're printed: to a thousandth of a degree. There
// can be many millions in a plan, so a hole's wall and fluid share four bytes.
import masks
import parallel
import ./ground { Ground }
import ./simd_math { lanes }
import ./site { Site }
import ./tiling { Place, Tiling }

// A temperature in thousandths. One below 0 is counted down from -1, which stands for "-0.000".
pub type Code = Int where -273_151 <= it <= 1_000_000

spec fn thousandths(code: Int) -> Int {
  if code < 0 { code + 1 } else { code }
}

// Whether a code is printed as a nearest thousandth to a temperature.
pub spec fn is_code_of(code: Int, celsius: F64) -> Bool {
  -273_151 <= code <= 1_000_000 and (F64(thousandths(code)) - 1000.0 * celsius).abs() <= 0.500_001
}

spec fn is_celsius(value: F64) -> Bool { -273.15 <= value <= 1000.0 }

// A wall's code is its fluid's, less its group's offset, give or take a correction of up to 3.
const correction_bits = 3
const corrections = 1 << correction_bits

// How much warmer a group's fluid is than its walls, in thousandths.
type Offset = i32 where -1_273_151 <= it <= 1_273_151

pub type Rounded {
  offsets: List<Offset>,        // for each group
  by_tile: List<[i32; lanes]>,  // each hole's fluid code, and its wall's correction
}

// Whether a number unpacks to these temperatures. The limits keep them within Celsius's range.
spec fn holds(number: i32, offset: Offset, wall_c: F64, fluid_c: F64) -> Bool {
  if is_celsius(wall_c) and is_celsius(fluid_c) {
    is_code_of(unpacked(number, offset).0, wall_c)
      and is_code_of(unpacked(number, offset).1, fluid_c)
  }
}

spec fn holds_tile(numbers: [i32; lanes], offsets: [Offset], ground: Ground, tile: Int) -> Bool {
  0 <= tile < ground.tables.tiling.tiles.size and every lane in 0..lanes {
    (place, group) = (Place { tile, lane }, ground.tables.tiling.tiles[tile].groups[lane])
    group < offsets.size
      and holds(numbers[lane], offsets[group], ground.wall_c(place), ground.fluid_c(place))
  }
}

// Whether this has the temperatures of the ground's last month.
pub spec fn Rounded.is_of(self, ground: Ground) -> Bool {
  @by_tile.size == ground.tables.tiles.size
    and every tile, numbers in @by_tile { holds_tile(numbers, @offsets, ground, tile) }
}

// For a report that doesn't list the holes.
pub fn Rounded.empty() -> Rounded { Rounded { offsets: [], by_tile: [] } }

pub fn Rounded.new(ground: Ground) -> Rounded {
  claim result.is_of(ground)

  offsets = ground.offsets.map(offset => rounded_offset(offset))
  parts = ground.tables.tiling.parts
  var by_tile = List.filled(ground.tables.tiles.size, [i32(0); lanes])
  parallel.parts(edit by_tile, parts, (part, edit out) => {
    pack(ground, parts[part], offsets, edit out)
  })

  Rounded { offsets, by_tile }
}

spec fn is_offset_of(offset: Offset, offset_c: F64) -> Bool {
  offset_c.abs() <= 1273.151 and (F64(offset) - 1000.0 * offset_c).abs() <= 0.500_001
}

fn rounded_offset(offset_c: F64) -> Offset {
  claim is_offset_of(result, offset_c)

  if not offset_c.abs() <= 1273.151 { panic("both temperatures are within limits") }
  Offset((1000.0 * offset_c).round().to_int_clamped(-1_273_151, 1_273_151))
}

spec fn has_offsets(ground: Ground, offsets: [Offset]) -> Bool {
  offsets.size == ground.offsets.size
    and every group, offset in offsets { is_offset_of(offset, ground.offsets[group]) }
}

simd fn pack(ground: Ground, first: Size, offsets: [Offset], edit by_tile: [[i32; lanes]]) {
  proved require has_offsets(ground, offsets)

  claim every index, numbers in by_tile { holds_tile(numbers, offsets, ground, first + index) }

  for index, edit out in by_tile { out = packed_tile(ground, first + index, offsets) }
}

inline fn packed_tile(ground: Ground, index: Size, offsets: [Offset]) -> [i32; lanes] {
  proved require has_offsets(ground, offsets)

  claim holds_tile(result, offsets, ground, index)

  (readings, tile) = (ground.readings(index), ground.tables.tiling.tiles[index])
  var offset = [Offset(0); lanes], numbers = [i32(0); lanes]
  for lane in 0..lanes {
    invariant every done in 0..lane {
      tile.groups[done] < offsets.size and offset[done] == offsets[tile.groups[done]]
    }

    offset[lane] = offsets[tile.groups[lane]]
  }

  for lane in 0..lanes {
    invariant every done in 0..lane {
      holds(numbers[done], offset[done], readings.wall_c[done], readings.fluid_c[done])
    }

    (wall, fluid) = (code_of(readings.wall_c[lane]), code_of(readings.fluid_c[lane]))
    proof correction_is_small(
      readings.fluid_c[lane],
      ground.offsets[tile.groups[lane]],
      wall,
      fluid,
      offset[lane],
    )
    numbers[lane] = packed(wall, fluid, offset[lane])
  }

  numbers
}

inline fn packed(wall: Code, fluid: Code, offset: Offset) -> i32 {
  claim if (wall - fluid + offset).abs() <= 3 { unpacked(result, offset) == (wall, fluid) }

  correction = i32(wall) - i32(fluid) + offset + corrections / 2
  i32(fluid) * corrections + correction
}

inline fn unpacked(number: i32, offset: Offset) -> (Int, Int) {
  (fluid, correction) = (Int(number) >> correction_bits, Int(number) & (corrections - 1))
  (fluid - offset + correction - corrections / 2, fluid)
}

// Each of the three is off by at most a half, and a code below 0 by one more.
proof fn correction_is_small(fluid_c: F64, offset_c: F64, wall: Code, fluid: Code, offset: Offset) {
  require is_offset_of(offset, offset_c)

  claim if is_celsius(fluid_c)
      and is_code_of(wall, fluid_c - offset_c)
      and is_code_of(fluid, fluid_c) {
    (wall - fluid + offset).abs() <= 3
  }

  if not (is_celsius(fluid_c)
      and is_code_of(wall, fluid_c - offset_c)
      and is_code_of(fluid, fluid_c)) {
    return
  }

  prove (F64(thousandths(wall)) - F64(thousandths(fluid)) + F64(offset)).abs() <= 1.6
  prove (thousandths(wall) - thousandths(fluid) + offset).abs() <= 1
}

inline fn code_of(celsius: F64) -> Code {
  claim if is_celsius(celsius) { is_code_of(result, celsius) }

  size = nearest_thousandths(celsius.abs())
  if celsius < 0.0 { -1 - min(size, 273_150) } else { size }
}

// Rounds as to_fixed does: the exact value, with ties away from 0.
inline fn nearest_thousandths(size: F64) -> Int {
  claim 0 <= result <= 1_000_000
  claim if 0.0 <= size <= 1000.0 { (F64(result) - 1000.0 * size).abs() <= 0.500_000_5 }

  nearest = (1000.0 * size + 0.5).floor()
  whole = nearest.to_int_clamped(0, 1_000_000)

  // That product was itself rounded, perhaps up to a tie.
  is_over = size.mul_add(1000.0, 0.5 - nearest) < 0.0
  prove if 0.0 <= size <= 1000.0 and is_over { nearest - 1000.0 * size >= 0.499_999_9 }
  prove if 0.0 <= size <= 1000.0 and is_over {
    -0.500_000_4 <= F64(whole - 1) - 1000.0 * size <= 0.0
  }

  if is_over { max(whole - 1, 0) } else { whole }
}

// Where a hole's temperatures are in each month.
pub data Address { tile: u32, lane: masks.Lane16, group: u32 }

pub fn addresses(tiling: Tiling) -> List<Address> {
  claim result.size == tiling.places.size
  claim every hole, place in tiling.places {
    result[hole].tile == place.tile
      and result[hole].lane == place.lane
      and place.tile < tiling.tiles.size
      and result[hole].group == tiling.tiles[place.tile].groups[place.lane]
  }

  tiling.places.map(place => Address {
    tile: u32(place.tile),
    lane: place.lane,
    group: u32(tiling.tiles[place.tile].groups[place.lane]),
  })
}

// Holes are read out of order, which is slow unless the month is already in the cache.
pub fn Rounded.prefetch(self) {
  for tile in 0..@by_tile.size { @by_tile.prefetch(tile) }
}

// Returns the codes of a hole's wall and its fluid.
pub inline fn Rounded.codes(self, address: Address) -> (Code, Code) {
  (wall, fluid) = unpacked(@by_tile[Int(address.tile)][address.lane], @offsets[Int(address.group)])
  (Code(wall), Code(fluid))
}

// What's unpacked for a hole is the wall and the fluid that were checked against its limits.
pub proof fn unpacks_what_was_checked(site: Site, ground: Ground, month: Rounded, hole: Size) {
  require ground.is_safe(site), month.is_of(ground), hole < site.holes.size

  spec place = ground.tables.tiling.places[hole]
  claim if addresses(ground.tables.tiling) returns by_hole {
    (wall, fluid) = month.codes(by_hole[hole])
    is_code_of(wall, ground.wall_c(place)) and is_code_of(fluid, ground.fluid_c(place))
  }

  prove is_celsius(ground.wall_c(place)) and is_celsius(ground.fluid_c(place))
}

// Up to seven bytes of text, with their count in the top byte.
fn word_of(text: Str) -> u64 { text.bytes.load_le64_padded() | (u64(text.size) << 56) }

// "0." to "1000.", and then "-0." to "-273.".
const whole_parts: List<u64> = List.filled_by(1001 + 274, index => {
  word_of(if index <= 1000 { "{index}." } else { "-{index - 1001}." })
})

const fractions: List<u32> = List.filled_by(1000, index => u32.wrap(word_of(index.zero_pad(3))))

// The most that `write` touches.
pub const max_written = 9

// Writes a temperature and then a separator at `at`, and returns where they end.
pub inline fn write(edit out: [u8], at: Size, code: Code, separator: u8) -> Size {
  position = u32(if code < 0 { 1_001_000 - 1 - code } else { code })
  whole = whole_parts[Int(position / 1000)]
  out.store_le64(at, whole)
  point = at + Int(whole >> 56)
  out.store_le32(point, fractions[Int(position % 1000)] | (u32(separator) << 24))
  point + 4
}
