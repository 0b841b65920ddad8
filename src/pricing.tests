// Takes how many there are of each size, as in (3, 20) for three 20s.
pub fn stocks(counts: [(Int, Count)]) -> List<Stock> {
  counts.map(((left, size)) => Stock { size, left })
}

test "prices rule out cables that are worth more than the stretches can hold, and no others" {
  // A stretch of 32 holds a 20 or two 14s, but not one of each.
  stretches = stocks([(0, 64), (3, 32)])
  expect rules_out([2, 1], stocks([(2, 20), (3, 14)]), stretches)
  expect not rules_out([2, 1], stocks([(2, 20), (2, 14)]), stretches)
  expect not rules_out([20, 14], stocks([(2, 20), (3, 14)]), stretches)
}

type Few = Int where 0 <= it <= 4
type Small = Int where 1 <= it <= 12

test "a stretch's best load is as good as any that it can hold" (kinds: [(Few, Small, u8); 3]) {
  cables = kinds.map(((left, size, _)) => Stock { size, left })
  prices = kinds.map(kind => Int(kind.2))
  sizes = cables.map(cable => Int(cable.size))
  loads = List
    .filled_by(125, n => [n % 5, n / 5 % 5, n / 25])
    .filter(load => [0, 1, 2].all(at => load[at] <= cables[at].left))
  best = best_worths(prices, cables, 30)
  for sockets in 0..=30 {
    held = loads.filter(load => total_of(load, sizes) <= sockets)
    chosen = best_load(best, prices, cables, sockets)
    expect held.any(load => load[..] == chosen[..])
    expect total_of(chosen, prices) == best[3][sockets]
    expect held.all(load => total_of(load, prices) <= best[3][sockets])
  }
}

fn total_of(load: [Int], values: [Int]) -> Int { [0, 1, 2].sum(at => load[at] * values[at]) }
