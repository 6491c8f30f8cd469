fn split(request: Request, take capacities: List<Capacity>) -> (List<Int>, Int) {
  shares = share(request, capacities)
  (shares.loads, shares.unmet)
}

test split {
  60, [100, 200]     => ([20, 40], 0)
  -60, [100, 0, 200] => ([-20, 0, -40], 0)
  100, [50, 50, 50]  => ([33, 33, 34], 0)
  1, [7, 7, 7]       => ([0, 0, 1], 0)
  500, [100, 200]    => ([100, 200], 200)
  -500, [100, 200]   => ([-100, -200], -200)
  0, [100, 200]      => ([0, 0], 0)
  5, [0, 0]          => ([0, 0], 5)
  -5, []             => ([], -5)
}

test "the largest request doesn't overflow" {
  third = max_kwh / 3
  expect split(-max_kwh, [max_kwh, max_kwh, max_kwh]) == ([-third, -third, -third], 0)
}

test "each load is within a kilowatt-hour of its exact share" (request: i16, sizes: List<u16>) {
  shares = share(Int(request), sizes.map(size => Capacity(Int(size))))
  total = sizes.sum(size => Int(size))
  met = Int(request) - shares.unmet
  for group, load in shares.loads {
    expect (load * total - met * Int(sizes[group])).abs() < max(total, 1)
  }
}

fn split_rest(
  first: Size,
  kwh: Int,
  request: Request,
  take capacities: List<Capacity>,
) -> (List<Int>, Int) {
  shares = share_rest(first, kwh, request, capacities)
  (shares.loads, shares.unmet)
}

test split_rest {
  1, 49, 49, [100, 50, 200]               => ([0, 49, 0], 0)
  1, 50, 50, [100, 50, 200]               => ([0, 50, 0], 0)
  1, 50, 110, [100, 50, 200]              => ([20, 50, 40], 0)
  1, 50, 110, [100, 9, 200]               => ([20, 50, 40], 0)
  1, 50, 500, [100, 900, 200]             => ([100, 50, 200], 150)
  1, 0, 60, [100, 0, 200]                 => ([20, 0, 40], 0)
  2, 7, 8, [7, 7, 7]                      => ([0, 1, 7], 0)
  0, 7, 9, [7]                            => ([7], 2)
  0, 0, 0, [7, 7]                         => ([0, 0], 0)
  0, max_kwh, max_kwh, [max_kwh, max_kwh] => ([max_kwh, 0], 0)
}

expect all_for(1, 49, 3).loads == [0, 49, 0]
