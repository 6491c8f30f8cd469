// Bounds every hole's temperature in all the months after some loads, supposing that the field then
// rests. It's far less exact than a forecast, but it costs far less too.
import math
import parallel
import ./modes { Modes, faded }
import ./simd_math { Extremes, Row, columns, lanes, zeros }
import ./tables { Tables }
import ./tiling { Tile }

// The model is evaluated at this many delays, and it can only bend so far between them.
const node_count = 24

// How many modes the model has, in whole strips. The rough one is good to a degree or so, but its
// error grows with the field and the study. The fine one keeps it to about a tenth of a degree.
pub table Detail | mode_count: Size {
  rough          | 2 * columns
  fine           | 4 * columns
}

// Loads for a month, which follow the loads that were taken in the months before it.
pub data Trial { month: Size, kwh: List<F64> }

pub fn Trial.is_rest(self) -> Bool { @kwh.all(load => load == 0.0) }

// How far one tile's holes are warmed, in the months after any of the trials. The truth is within
// `error` of the extremes.
pub data Outlook { extremes: Extremes, error: F64 }

// Returns an outlook for each of `tiles`. `history` has each month's loads, and the trials are in
// the order of their months.
pub fn by_tile(
  tables: Tables,
  history: [List<F64>],
  trials: [Trial],
  tiles: [Size],
  detail: Detail,
) -> List<Outlook> {
  if tables.months < 2 or trials.is_empty() or tiles.is_empty() {
    return List.filled(tiles.size, Outlook { extremes: Extremes.of([zeros]), error: 0.0 })
  }

  model = Model(tables, history, trials, detail.mode_count)
  parallel.map(tiles, tile => Outlook {
    extremes: model.extremes(model.shapes(tables, tile)),
    error: model.error(tables, tables.tiling.tiles[tile]),
  })
}

type Model {
  modes: Modes,
  // the matrix that takes every band's terms to the modes' shapes
  from_terms: List<[F64; columns]>,
  // for each mode, a matrix of each trial's total for each group
  totals: List<List<[F64; columns]>>,
  at_nodes: List<[F64; columns]>,  // the matrix that takes the modes to their sum at each node
  bends: List<F64>,                // for each mode, its furthest from a line between two nodes
  peaks: List<F64>,                // each group's largest load, for each of its holes
}

fn Model.new(tables: Tables, history: [List<F64>], trials: [Trial], mode_count: Size) -> Model {
  model = Modes(tables, mode_count)
  terms = tables.bands.flat_map(band => band.terms.map(term => model.recipes.map(recipe => {
    math.dot(
      recipe[band.start..band.end],
      term.weights[band.position(band.start)..band.position(band.end)],
    )
  })))

  last = F64(tables.months - 1)
  nodes = List.filled_by(node_count, node => {
    last.pow(F64(node) / F64(node_count - 1)).round().to_int() else panic("a delay is a number")
  })

  curves = model.ratios.map(ratio => modes.curve(ratio, tables.months))
  peaks = List.filled_by(tables.tiling.sources.size, group => {
    var peak = 0.0
    for kwh in history { peak = max(peak, kwh[group].abs()) }
    for trial in trials { peak = max(peak, trial.kwh[group].abs()) }
    peak / F64(tables.tiling.sources[group].x_m.size)
  })

  Model {
    from_terms: simd_math.strips(mode_count, terms.size, (mode, term) => terms[term][mode]),
    totals: parallel.map(model.ratios, ratio => totals_of(ratio, history, trials)),
    at_nodes: simd_math.strips(node_count, mode_count, (node, mode) => curves[mode][nodes[node]]),
    bends: curves.map(curve => largest_bend(curve, nodes)),
    peaks,
    modes: model,
  }
}

// The last strip is filled out with zeros, which stand for untouched ground.
fn totals_of(ratio: F64, history: [List<F64>], trials: [Trial]) -> List<[F64; columns]> {
  groups = trials[0].kwh.size
  var strips = List.filled(trials.size.ceil_div(columns) * groups, [0.0; columns])
  var earlier = List.filled(groups, 0.0), month = 0
  for index, trial in trials {
    for kwh in history[month..trial.month] {
      for group, edit total in earlier { total = faded(total + kwh[group], ratio) }
    }

    month = trial.month
    for group, edit item in strips.chunk(index / columns, groups) {
      item[index % columns] = earlier[group] + trial.kwh[group]
    }
  }

  strips
}

fn largest_bend(curve: [F64], nodes: [Int]) -> F64 {
  var largest = 0.0
  for node in 1..nodes.size {
    (from, to) = (nodes[node - 1], nodes[node])
    for delay in from + 1..to {
      line = curve[from] + (curve[to] - curve[from]) * F64(delay - from) / F64(to - from)
      largest = max(largest, (line - curve[delay]).abs())
    }
  }

  largest
}

// Returns how each group warms a tile in each mode, by mode and then by group.
simd fn Model.shapes(self, tables: Tables, tile: Size) -> List<Row> {
  (groups, mode_count) = (@peaks.size, @totals.size)
  term_count = @from_terms.size / (mode_count / columns)
  var terms = List.filled(groups * term_count, zeros), first = 0
  for index, own in tables.tiles[tile].by_band {
    own.each_row((group, term, row) => { terms[group * term_count + first + term] = row })
    first += tables.bands[index].terms.size
  }

  var shapes = List.filled(mode_count * groups, zeros), out = List.filled(mode_count, zeros)
  for group in 0..groups {
    simd_math.multiply(@from_terms, terms.chunk(group, term_count), edit out)
    for mode in 0..mode_count { shapes[mode * groups + group] = out[mode] }
  }

  shapes
}

simd fn Model.extremes(self, shapes: [Row]) -> Extremes {
  (groups, mode_count) = (@peaks.size, @totals.size)
  var found = Extremes {}, sums = List.filled(mode_count * columns, zeros)
  var parts = List.filled(mode_count, zeros), values = [zeros; node_count]
  for strip in 0..@totals[0].size / groups {
    for mode, totals in @totals {
      simd_math.multiply(
        totals.chunk(strip, groups),
        shapes.chunk(mode, groups),
        edit sums.chunk(mode, columns),
      )
    }

    for column in 0..columns {
      var bend = zeros, at_nodes = Extremes {}
      for mode in 0..mode_count {
        parts[mode] = sums[mode * columns + column]
        for lane in 0..lanes {
          bend[lane] = @bends[mode].mul_add(parts[mode][lane].abs(), bend[lane])
        }
      }

      simd_math.multiply(@at_nodes, parts, edit values)
      for row in values { at_nodes.widen(row) }
      for lane in 0..lanes {
        found.lowest[lane] =
          simd_math.smaller(at_nodes.lowest[lane] - bend[lane], found.lowest[lane])
        found.highest[lane] =
          simd_math.larger(at_nodes.highest[lane] + bend[lane], found.highest[lane])
      }
    }
  }

  found
}

fn Model.error(self, tables: Tables, tile: Tile) -> F64 {
  var total = 0.0
  for group, sources in tables.tiling.sources {
    total += @peaks[group] * math.sum_of(tile.squared_gaps(sources), gap => @modes.error(gap))
  }

  total
}
