import random

test "each cable goes in the first stretch that has room" {
  expect choose_stretches([16, 10, 8, 6], [32, 32], each(Order.all)) == [0, 0, 1, 0]
}

test "a cable isn't split to use the last sockets of two stretches" {
  expect choose_stretches([6, 6, 4], [8, 8], each(Order.all)) is none
}

test "cables are rearranged if they don't fit in the order they're listed" {
  expect choose_stretches([4, 4, 6, 6], [10, 10], :largest_cable) == [0, 1, 0, 1]
  expect choose_stretches([4, 8], [8, 4], each(Order.all)) == [1, 0]
}

test "a fit is found where taking the largest cable first fails" {
  expect_fit([10, 8, 8, 6, 4, 4], [20, 20], each(Order.all))
}

fn expect_fit(cables: [Count], stretches: [Count], order: Order) {
  chosen = choose_stretches(cables, stretches, order) else panic("no fit was found")
  expect chosen.size == cables.size
  var used = List.filled(stretches.size, 0)
  for index, stretch in chosen { used[stretch] += cables[index] }
  for index, sockets in stretches { expect used[index] <= sockets }
}

// Tries every stretch for every cable.
fn can_fit(cables: [Count], edit room: List<Int>) -> Bool {
  pins = cables.first() else return true
  for stretch in 0..room.size {
    room[stretch] -= pins
    if room[stretch] >= 0 and can_fit(cables[1..], edit room) { return true }
    room[stretch] += pins
  }

  false
}

test "a tight fit is found exactly when trying everything finds one" {
  order = each(Order.all)
  var rng = random.new(1), fits = 0, rearranged = 0
  for _ in 0..4000 {
    cables: List<Count> = List.filled_by(2 + rng.below(8), _ => 1 + rng.below(12))
    stretch_count = 1 + rng.below(4)
    share = cables.sum() / stretch_count
    stretches: List<Count> = List.filled_by(stretch_count, _ => max(1, share - 2 + rng.below(7)))
    var room: List<Int> = stretches.map(sockets => Int(sockets))
    if can_fit(cables, edit room) {
      expect_fit(cables, stretches, order)
      fits += 1
      if first_fit(cables, stretches) is none { rearranged += 1 }
    } else {
      expect choose_stretches(cables, stretches, order) is none
    }
  }

  // The cases have to reach the search, with both of its answers.
  expect rearranged > 300 and fits < 3000
}

// These are too large to try everything, and make the search back out of stretches that it has
// filled.
test "cables that were cut from the stretches' own sizes are always fitted" {
  order = each(Order.all)
  var rng = random.new(2)
  for _ in 0..1000 {
    var cables = List<Count>(), stretches = List<Count>()
    for _ in 0..3 + rng.below(5) {
      load: List<Count> = List.filled_by(2 + rng.below(3), _ => 3 + rng.below(18))
      stretches.push(load.sum() + rng.below(4) / 3)
      cables.append(load)
    }

    rng.shuffle(edit cables)
    expect_fit(cables, stretches, order)
  }
}

test "large amplifiers are settled without trying everything" {
  order = each(Order.all)
  var even = List<Count>()
  for index in 0..100 { even.push(4 + index % 7 * 2) }

  // These have 990 pins, and even cables can use 992 of the 1,008 sockets.
  expect_fit(even, List.filled(16, 63), order)
  even.push(4)
  expect choose_stretches(even, List.filled(16, 63), order) is none
  expect choose_stretches(List.filled(33, 12) + List.filled(20, 4), List.filled(16, 32), order)
    is none
}

// Sixteen dead sockets cut eight banks of 64 into these. The cables need every pair of sockets, and
// none can use the pair in the smallest stretch.
test "many stretches of different sizes are settled without trying everything" {
  stretches: List<Count> = [
    3, 4, 5, 9, 12, 12, 13, 13, 14, 15, 15, 17, 20, 21, 21, 22, 23, 27, 30, 35, 36, 39, 42, 48,
  ]
  var cables = List<Count>()
  for (count, pins) in [(8, 4), (13, 6), (18, 8), (10, 10), (8, 16)] { cables.grow_by(count, pins) }
  expect choose_stretches(cables, stretches, :smallest_stretch) is none
  expect_fit(cables[1..], stretches, :smallest_stretch)
}

const usual_cables: List<Count> = [4, 5, 6, 8, 10, 12, 14, 15, 16, 18, 20]

// Cables that nearly fill 5 to 12 banks of 32, some of which a dead socket has cut in two.
fn crowded_amplifier(edit rng: random.Rng) -> (List<Count>, List<Count>) {
  var cables = List<Count>(), stretches = List<Count>()
  for _ in 0..5 + rng.below(8) {
    cut = 1 + rng.below(30)
    stretches.append(if rng.below(4) == 0 { [cut, 31 - cut] } else { [32] })
  }

  var room = stretches.sum() - rng.below(8)
  while rng.choice(usual_cables.filter(size => size <= room)) is some(pins) {
    cables.push(pins)
    room -= pins
  }

  (cables, stretches)
}

// Cables are already plugged in as earlier versions chose, so these numbers must never change.
test "the search chooses the arrangements that it always has, with or without prices" {
  steps = each(0, 300, plain_steps)
  (order, recorded) =
    each((Order.largest_cable, 702_872_643), (Order.smallest_stretch, 789_490_298))
  var rng = random.new(3), fits = 0, checksum = 0
  for _ in 0..500 {
    (cables, stretches) = crowded_amplifier(edit rng)
    chosen = rearrange(cables, stretches, order, steps) else continue
    fits += 1
    for stretch in chosen { checksum = (checksum * 31 + stretch) % 1_000_000_007 }
  }

  expect fits == 345 and checksum == recorded
}

type Pins = Int where 1 <= it <= 24
type Cables = List<Pins> where it.size <= 16
type Stretches = Int where 1 <= it <= 6

test "prices never change the search's answer" (pins: Cables, stretch_count: Stretches, seed: u64) {
  order = each(Order.all)
  cables = pins.map(size => Count(size))
  var rng = random.new(seed)
  share = cables.sum() / stretch_count
  stretches: List<Count> = List.filled_by(stretch_count, _ => max(1, share - 2 + rng.below(7)))
  expect rearrange(cables, stretches, order, steps: 0)
    == rearrange(cables, stretches, order, steps: Int.max_value())
}
