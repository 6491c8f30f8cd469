// Functions of distance as Chebyshev series. Summing a series over many sources only needs the sum
// of each polynomial, its *moment*. So a few dozen moments serve for every delay, at about one
// multiplication each, where each anchor of each era would need an exponential.
import math { pi }
import ./simd_math { Row, lanes, larger, smaller, zeros }
import ./tiling { Sources, Tile }

const node_count = 128

// A series' coefficients, with room for the longest.
pub const coefficient_rows = node_count / lanes

// Moments are summed this many at a time, as 3 coarse polynomials times 4 fine ones.
pub const block_size = 12

// A block's sources are few enough for their polynomials to stay in the fastest cache.
const sources_at_once = 16

// cos(degree * angle) at each node, scaled to turn the nodes' values into coefficients.
const transform: List<Row> = List.filled_by(node_count * coefficient_rows, index => {
  var row = zeros
  for lane in 0..lanes {
    (node, degree) = (index / coefficient_rows, index % coefficient_rows * lanes + lane)
    share = (if degree == 0 { 1.0 } else { 2.0 }) / F64(node_count)
    row[lane] = share * node_angle((2 * node + 1) * degree).cos()
  }

  row
})

fn node_angle(half_steps: Int) -> F64 {
  pi * F64(half_steps % (4 * node_count)) / F64(2 * node_count)
}

// The polynomials' variable, which falls from 1 to -1 as the squared distance rises from
// `nearest_m2` to `reach_m2`. It falls fastest over the first `bend_m2`, where the narrowest
// responses need the most detail. A distance outside that range counts as its nearer end.
pub data Scale { nearest_m2: F64, reach_m2: F64, bend_m2: F64 }

inline fn Scale.bend_part(self) -> F64 { @bend_m2 / (@reach_m2 - @nearest_m2) }

inline fn Scale.variable(self, squared: F64) -> F64 {
  beyond = smaller(larger(squared, @nearest_m2), @reach_m2) - @nearest_m2
  1.0 - beyond * (2.0 + 2.0 * @bend_part()) / (beyond + @bend_m2)
}

// Returns the coefficients of exp(-(r² - nearest_m2) * falloff).
pub fn Scale.coefficients(self, falloff: F64) -> List<Row> {
  values = nodes.map(variable => {
    beyond = (1.0 - variable) * @bend_m2 / (1.0 + variable + 2.0 * @bend_part())
    (-falloff * beyond).exp()
  })

  var coefficients = List.filled(coefficient_rows, zeros)
  simd_math.combine(values, transform, edit coefficients)
  coefficients
}

const nodes: List<F64> = List.filled_by(node_count, node => node_angle(2 * node + 1).cos())

// Returns a weight for each of `size` moments. Moment 4j + i is of T(4j) times T(i), which is the
// mean of T(4j + i) and T(4j - i).
pub fn moment_weights(coefficients: [Row], size: Size) -> List<F64> {
  var weights = simd_math.from_rows(coefficients, size)
  for degree in reverse 4..size {
    if degree % 4 == 0 { continue }
    weights[degree - 2 * (degree % 4)] -= weights[degree]
    weights[degree] *= 2.0
  }

  weights
}

// Scratch space for summing moments, each with a lane for each of a tile's holes.
pub type Moments {
  pub readonly sums: List<Row>,
  scale: Scale,
  fine: List<[Row; 3]>,    // T(1) to T(3), for each source
  coarse: List<[Row; 3]>,  // T(4j), by block and then by source
}

pub fn Moments.new(scale: Scale, size: Size) -> Moments {
  require size % block_size == 0

  Moments {
    sums: List.filled(size, zeros),
    scale,
    fine: List.filled(sources_at_once, [zeros; 3]),
    coarse: List.filled(size / block_size * sources_at_once, [zeros; 3]),
  }
}

// Sums over the sources whose squared gaps from the tile are within reach.
pub simd fn Moments.sum(edit self, tile: Tile, sources: Sources, gaps: [F64]) {
  require gaps.size == sources.x_m.size, gaps.size == sources.y_m.size

  @sums.fill(zeros)
  var count: Size = 0
  for index, gap in gaps {
    if gap <= @scale.reach_m2 {
      @evaluate(count, tile.squared_distances(sources.x_m[index], sources.y_m[index]))
      count += 1
    }

    if count == sources_at_once or index == gaps.size - 1 {
      for block in 0..@sums.size / block_size {
        coarse = @coarse.chunk(block, sources_at_once)[..count]
        add_products(coarse, @fine[..count], edit @sums.chunk(block, block_size))
      }

      count = 0
    }
  }
}

inline fn Moments.evaluate(edit self, source: Size, squared: Row) {
  scale = copy @scale
  var twice_fourth = zeros, previous = zeros, value = zeros
  edit fine = @fine[source]
  for lane in 0..lanes {
    first = scale.variable(squared[lane])
    second = (first + first).mul_add(first, -1.0)
    fine[0][lane] = first
    fine[1][lane] = second
    fine[2][lane] = (first + first).mul_add(second, -first)
    fourth = (second + second).mul_add(second, -1.0)
    twice_fourth[lane] = fourth + fourth

    // A source adds nothing at all to a hole that's out of its reach.
    value[lane] = if squared[lane] <= scale.reach_m2 { 1.0 } else { 0.0 }
    previous[lane] = fourth * value[lane]
  }

  for at in source..@coarse.size by sources_at_once {
    edit coarse = @coarse[at]
    for step in 0..3 {
      for lane in 0..lanes {
        coarse[step][lane] = value[lane]
        next = twice_fourth[lane].mul_add(value[lane], -previous[lane])
        previous[lane] = value[lane]
        value[lane] = next
      }
    }
  }
}

inline fn add_products(coarse: [[Row; 3]], fine: [[Row; 3]], edit sums: [Row]) {
  require coarse.size == fine.size, sums.size == block_size

  var totals = [zeros; block_size]
  for source in 0..fine.size {
    for step in 0..3 {
      for lane in 0..lanes {
        value = coarse[source][step][lane]
        totals[4 * step][lane] += value
        totals[4 * step + 1][lane] =
          value.mul_add(fine[source][0][lane], totals[4 * step + 1][lane])
        totals[4 * step + 2][lane] =
          value.mul_add(fine[source][1][lane], totals[4 * step + 2][lane])
        totals[4 * step + 3][lane] =
          value.mul_add(fine[source][2][lane], totals[4 * step + 3][lane])
      }
    }
  }

  for index in 0..block_size {
    for lane in 0..lanes { sums[index][lane] += totals[index][lane] }
  }
}
