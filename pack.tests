import ./dues { Dues }
import ./grid { Grid }
import ./pattern { Pattern }

const draws = 20_000

// Some cells that share a limit, for packs of 6.
fn cells(count: Int, limit: Int = 1_000_000) -> PackedSide {
  PackedSide {
    side: Side { open_cells: count, weight: count, room: count * limit },
    capacity: Capacity { packs: count * (limit / 6), spare: limit % 6 },
  }
}

fn shares(
  amount: Int,
  first: PackedSide,
  second: PackedSide,
  pattern: Pattern = Pattern.mild(),
) -> List<Int> {
  var rng = random.new(1)
  guide = Guide { pattern, dues: Dues.new(F64(amount), first.side.weight + second.side.weight) }
  List.filled_by(draws, _ => choose_packed_share(amount, first, second, 6, guide, edit rng))
}

fn outcomes(drawn: [Int]) -> List<Int> { Set.of(drawn).keys().sorted() }

test "with no sample, two packs land on one side half the time, as two items do" {
  drawn = shares(12, cells(1), cells(1))
  expect outcomes(drawn) == [0, 6, 12]
  expect (drawn.count(share => share == 6) - draws / 2).abs() < draws / 100
}

test "a sample's splits are looked up by items, and not by packs" {
  lone_pairs = List.filled_by(200, hour => hour % 2 * 2)
  pattern = Pattern.learn(Grid.series(lone_pairs + List.filled(200, 6)), :each(2))
  expect outcomes(shares(12, cells(1), cells(1), pattern)) == [6]
  expect outcomes(shares(7, cells(1), cells(1), pattern)) == [1, 6]
}

test "a part pack stays in one piece" {
  expect outcomes(shares(5, cells(1), cells(1))) == [0, 5]
  expect outcomes(shares(5, cells(1, limit: 5), cells(1, limit: 5))) == [0, 5]
  expect outcomes(shares(10, cells(1), cells(1))) == [0, 4, 6, 10]
  expect outcomes(shares(10, cells(1, limit: 6), cells(1, limit: 6))) == [4, 6]
  expect outcomes(shares(15, cells(1, limit: 10), cells(1, limit: 10))) == [6, 9]
}

test "items that don't fit in packs go in lots that fill a cell, or else singly" {
  expect outcomes(shares(32, cells(2, limit: 10), cells(2, limit: 10))) == [12, 16, 20]
  expect outcomes(shares(29, cells(1, limit: 16), cells(1, limit: 15))) == [14, 15]
  expect outcomes(shares(33, cells(1, limit: 18), cells(1, limit: 17))) == [18]
}

test "a side that can't hold its fair share gets all the whole packs that it can hold" {
  expect outcomes(shares(60, cells(1, limit: 7), cells(1))) == [6]
  expect outcomes(shares(60, cells(1), cells(1, limit: 7))) == [54]
}

test "a side that can hold its fair share, but not in whole packs, gets whole packs" {
  expect outcomes(shares(18, cells(1, limit: 11), cells(1))) == [6]
}

test "a side gets its fair share on average, whatever the amount and the shared limit" {
  limit = each(4, 6, 7, 11, 14)
  for amount in 1..=3 * limit {
    mean = F64(shares(amount, cells(1, limit), cells(2, limit)).sum()) / F64(draws)
    expect (mean / F64(amount) - 1.0 / 3.0).abs() < 0.01
  }
}
