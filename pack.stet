// Chooses how one amount is shared between two sides, by the pack.

part proofs/pack

import random
import ./block { Block, Sum }
import ./pattern { Guide }
import ./problem { Problem }
import ./proofs/rules/whole_packs { breaks_no_pack }
import ./share { Side, are_within, choose_share, is_short, whole_fair_share }

// The number of items in a pack.
internal type Pack = Int where it >= 1

internal fn pack_of(size: Int) -> Pack fails Problem {
  Pack.of(size) else fail :pack_too_small(size)
}

// What some cells can hold: this many whole packs, and beside them one part pack of up to `spare`
// items. A pack can't lie across two cells, so that may be less than their limits add up to.
internal data Capacity { packs: Sum, spare: Int } where spare >= 0

// A side of a split, with its room in items, and how much of that can be filled by the pack.
internal data PackedSide { side: Side, capacity: Capacity }

internal fn capacity_of(block: Block, limits: [List<Int>], pack: Pack) -> Capacity {
  proved require block.is_inside(limits)
  claim result.is_of(limits, block, pack)

  var packs: i128 = 0, spare = 0
  for row in block.top..block.bottom {
    for column in block.left..block.right {
      invariant is_capacity_before(packs, spare, limits, block, row, column, pack)

      packs += limits[row][column] / pack
      spare = max(spare, limits[row][column] % pack)
    }
  }

  Capacity { packs, spare }
}

// Whether the amount fits as whole packs and at most one part pack.
internal fn Capacity.holds(self, amount: Int, pack: Pack) -> Bool {
  amount / pack < @packs or (amount / pack == @packs and amount % pack <= @spare)
}

// Returns the first side's share, in items. The second side gets the rest.
internal fn choose_packed_share(
  amount: Int,
  first: PackedSide,
  second: PackedSide,
  pack: Pack,
  guide: Guide,
  edit rng: random.Rng,
) -> Int {
  proved require 0 <= amount <= first.side.room + second.side.room
  proved require first.capacity.is_within(first.side.room, pack)
  proved require second.capacity.is_within(second.side.room, pack)
  proved require are_within(4, first.side.open_cells, second.side.open_cells)
  claim 0 <= result <= first.side.room and 0 <= amount - result <= second.side.room

  // A side gets all the whole packs that it can hold if it has no room for more than its fair
  // share, or if there are enough for both sides.
  spec is_plenty = amount >= (first.capacity.packs + second.capacity.packs) * pack
  claim if is_plenty or is_short(first.side.room, first.side.weight, second.side.weight, amount) {
    result >= first.capacity.packs * pack
  }

  claim if is_plenty or is_short(second.side.room, second.side.weight, first.side.weight, amount) {
    amount - result >= second.capacity.packs * pack
  }

  // If the amount fits in packs, none is broken here, and none will have to be further down.
  claim if hold_between_them(first.capacity, second.capacity, amount, pack) {
    breaks_no_pack(result, amount, pack)
      and first.capacity.holds(result, pack)
      and second.capacity.holds(amount - result, pack)
  }

  if first.side.room == 0 { return 0 }
  if second.side.room == 0 { return amount }

  (ours, theirs) = (first.in_packs(amount, pack), second.in_packs(amount, pack))
  if amount.ceil_div(pack) <= ours.room + theirs.room {
    if must_be_filled(first.side, second.side, amount) { return Int(ours.room * pack) }
    if must_be_filled(second.side, first.side, amount) { return amount - Int(theirs.room * pack) }
    return deal(amount, ours, theirs, pack, guide, edit rng)
  }

  // Each side takes all the whole packs that it can, and the rest goes in the room beside them.
  (our_base, their_base) = (Int(first.capacity.packs * pack), Int(second.capacity.packs * pack))
  loose = amount - our_base - their_base
  if loose <= max(first.capacity.spare, second.capacity.spare) {
    // To stay in one piece, it's dealt as one pack of its own size. A lone pack leaves nothing to
    // bet, so it falls by the weights, whatever splits a sample has of that size.
    return our_base
      + deal(loose, first.in_spare(loose), second.in_spare(loose), loose, guide, edit rng)
  }

  our_base + share_loose_items(
    loose,
    Side { ..first.side, room: first.side.room - our_base },
    Side { ..second.side, room: second.side.room - their_base },
    guide,
    edit rng,
  )
}

fn must_be_filled(side: Side, other: Side, amount: Int) -> Bool {
  require amount >= 0
  claim result == is_short(side.room, side.weight, other.weight, amount)

  side.room == 0 or (side.room <= amount and side.room <= whole_fair_share(amount, side, other, 0))
}

// The side, with its room counted in packs. A part pack takes the room of a whole one, unless the
// side can hold the whole amount. Then its limits mustn't shift the averages.
fn PackedSide.in_packs(self, amount: Int, pack: Pack) -> Side {
  require amount >= 0 and @side.open_cells > 0

  room = if @capacity.holds(amount, pack) { amount.ceil_div(pack) } else { @capacity.packs }
  Side { ..@side, room }
}

// The side, with room for this part pack if one of its cells can hold it beside its whole packs.
fn PackedSide.in_spare(self, part: Int) -> Side {
  require @side.open_cells > 0

  Side { ..@side, room: if part <= @capacity.spare { 1 } else { 0 } }
}

// Returns the first side's share in items, where the rooms count packs. Any part pack goes out as
// one more pack. It's as likely to be one of them as another, which keeps the averages fair.
fn deal(
  amount: Int,
  first: Side,
  second: Side,
  pack: Pack,
  guide: Guide,
  edit rng: random.Rng,
) -> Int {
  proved require 0 <= amount <= (first.room + second.room) * pack
  proved require are_within(4, first.open_cells, second.open_cells)
  claim 0 <= result <= first.room * pack and 0 <= amount - result <= second.room * pack
  claim breaks_no_pack(result, amount, pack)

  (packs, part) = (amount.ceil_div(pack), amount % pack)
  ours = choose_share(packs, first, second, pack, guide, edit rng)
  if part > 0 and rng.below(packs) < ours { (ours - 1) * pack + part } else { ours * pack }
}

// Shares items between cells that have no room for another pack. They go in lots that would fill a
// cell, so that few cells get any.
fn share_loose_items(
  amount: Int,
  first: Side,
  second: Side,
  guide: Guide,
  edit rng: random.Rng,
) -> Int {
  require first.open_cells > 0 and second.open_cells > 0
  proved require 1 <= amount <= first.room + second.room
  proved require are_within(4, first.open_cells, second.open_cells)
  claim 0 <= result <= first.room and 0 <= amount - result <= second.room

  lot = min(i128(amount), min(first.room / first.open_cells, second.room / second.open_cells))
  if lot == 0 or amount > (first.room / lot + second.room / lot) * lot {
    return choose_share(amount, first, second, 1, guide, edit rng)
  }

  // Each lot is dealt as a pack. So a sample's splits are looked up by just these items, rounded up
  // to whole lots, and not by the whole packs that the sides already have.
  ours = Side { ..first, room: first.room / lot }
  theirs = Side { ..second, room: second.room / lot }
  deal(amount, ours, theirs, Int(lot), guide, edit rng)
}
