import ./dues { Dues }
import ./grid { Grid }
import ./pattern { Pattern }

const draws = 20_000

fn roomy(open_cells: Int) -> Side { Side { open_cells, weight: open_cells, room: 1_000_000 } }

fn shares(amount: Int, first: Side, second: Side, pattern: Pattern) -> List<Int> {
  var rng = random.new(1)
  guide = Guide { pattern, dues: Dues.new(F64(amount), first.weight + second.weight) }
  List.filled_by(draws, _ => choose_share(amount, first, second, 1, guide, edit rng))
}

fn is_near(count: Int, out_of: Int, expected: F64) -> Bool {
  (F64(count) / F64(out_of) - expected).abs() < 0.01
}

test "splits are as often empty, and as lopsided, as the pattern says" {
  drawn = shares(10_000, roomy(4), roomy(4), Pattern.guess(0.3, 0.4))
  shared = drawn.filter(share => 0 < share < 10_000)
  expect is_near(draws - shared.size, draws, 0.3)
  expect is_near(shared.sum(share => (share - 5000).abs()), shared.size * 5000, 0.4)
}

test "a side gets its fair share on average, however small the amount" {
  amount = each(1, 2, 3, 4, 1000)
  (first, second) = each((1, 1), (1, 2), (5, 3))
  drawn = shares(amount, roomy(first), roomy(second), Pattern.guess(0.2, 0.5))
  expect is_near(drawn.sum(), draws * amount, F64(first) / F64(first + second))
}

test "a fair share goes by weight, whether or not limits rule out some splits" {
  (amount, room) = each((1, 1), (2, 2), (1000, 1000), (1000, 999))
  (ours, theirs) = each((1, 3), (89, 10), (1, 400))
  first = Side { open_cells: 2, weight: 2 * ours, room }
  second = Side { open_cells: 1, weight: 2 * theirs, room }
  drawn = shares(amount, first, second, Pattern.guess(0.2, 0.5))
  expect is_near(drawn.sum(), draws * amount, F64(ours) / F64(ours + theirs))
}

test "a fair share of under 1 leaves a side empty no more often than its average needs" {
  never_empty = Pattern.learn(Grid.series([7, 7, 7]), :each(3))
  drawn = shares(2, roomy(1), roomy(2), never_empty)
  expect drawn.all(share => share is 0 | 1) and is_near(drawn.sum(), draws, 2.0 / 3.0)
}

test "the ends of a pattern's range" {
  expect shares(100, roomy(1), roomy(1), Pattern.guess(1.0, 0.0)).all(share => share is 0 | 100)
  expect shares(100, roomy(1), roomy(1), Pattern.guess(0.0, 0.0))
    .all(share => share is 0 | 50 | 100)
  expect shares(100, roomy(1), roomy(1), Pattern.guess(0.0, 1.0))
    .all(share => share is 0 | 1 | 99 | 100)
}

test "a split that doesn't fit is drawn again, and not just cut down to the limit" {
  side = Side { open_cells: 1, weight: 1, room: 700 }
  drawn = shares(1000, side, side, Pattern.guess(0.5, 0.5))
  expect drawn.all(share => 300 <= share <= 700)
  expect is_near(drawn.count(share => share is 300 | 700), draws, 0.0)
}

test "a side that can't hold its fair share is filled" {
  low = Side { open_cells: 1, weight: 1, room: 10 }
  expect shares(1000, low, roomy(1), Pattern.guess(0.2, 0.3)).all(share => share == 10)
  expect shares(1000, roomy(1), low, Pattern.guess(0.2, 0.3)).all(share => share == 990)
}

test "a side that can hold its fair share gets it on average, whatever the limits" {
  first = Side { open_cells: 1, weight: 1, room: each(260, 600, 5000) }
  second = Side { open_cells: 3, weight: 3, room: each(760, 900, 9000) }
  expect is_near(shares(1000, first, second, Pattern.guess(0.3, 0.4)).sum(), draws * 1000, 0.25)
}

test "a side may be left empty even if it can't take everything" {
  first = Side { open_cells: 1, weight: 1, room: 20 }
  second = Side { open_cells: 2, weight: 2, room: 40 }
  drawn = shares(30, first, second, Pattern.guess(1.0, 0.0))
  expect drawn.all(share => share is 0 | 20)
  expect is_near(drawn.count(share => share == 0), draws, 0.5)
}

test "both sides can hold their shares" (amount: u8, first_room: u8, second_room: u8, seed: Int) {
  held = min(Int(amount), Int(first_room) + second_room)
  var rng = random.new(seed)
  first = Side { open_cells: 1, weight: 1, room: first_room }
  second = Side { open_cells: 2, weight: 2, room: second_room }
  pattern = Pattern.guess(0.5, 0.5)
  guide = Guide { pattern, dues: Dues.new(F64(held), 3) }
  share = choose_share(held, first, second, 1, guide, edit rng)
  expect 0 <= share <= first_room and 0 <= held - share <= second_room
}
