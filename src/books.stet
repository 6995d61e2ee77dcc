// Every movement of money, in the order in which it was saved. Nothing here is saved itself, since
// it all follows from the journal.
import time { Date }
import ./ticket { Ticket }
import ./units { Money }
import ./way { Way }

// Money that's collected, or charged to an account. A refund or a credit is negative.
pub data Move { way: Way, amount: Money }

pub table Kind | title: Str {
  ticket       | "Ticket"
  correction   | "Correction"
  payment      | "Payment"
  reversal     | "Reversal"
}

// The ticket or the receipt that moved the money, and the day that it counts on.
pub data Source { kind: Kind, number: Int, day: Date }

pub data Entry { source: Source, way: Way, amount: Money }

pub type Books { pub readonly entries: List<Entry> = [], totals: Map<Way, Money> = Map() }
  claim every way: Way { (@totals.get(way) else 0).units == cents_in(@entries, way) }

pub spec fn cents_in(entries: [Entry], way: Way) -> Int {
  entries.sum(entry => if entry.way == way { entry.amount.units } else { 0 })
}

pub spec fn cents_moved(moves: [Move], way: Way) -> Int {
  moves.sum(move => if move.way == way { move.amount.units } else { 0 })
}

pub fn moved(moves: [Move], way: Way) -> Money {
  claim result.units == cents_moved(moves, way)

  moves.sum(move => if move.way == way { move.amount } else { 0 })
}

// The old entries are as they were, and those that have been added all count on this day.
pub spec fn adds_only_on(was: [Entry], now: [Entry], day: Date) -> Bool {
  was.size <= now.size and every at, entry in now {
    if at < was.size { entry == was[at] } else { entry.source.day == day }
  }
}

pub fn Books.new() -> Books { Books {} }

// All that has ever moved this way, which for an account is what it owes.
pub fn Books.total(self, way: Way) -> Money {
  claim result.units == cents_in(@entries, way)

  @totals.get(way) else 0
}

pub fn Books.enter(edit self, source: Source, moves: [Move]) {
  claim @entries
    == old @entries + moves.map(move => Entry { source, way: move.way, amount: move.amount })
  claim every way: Way {
    cents_in(@entries, way) == cents_in(old @entries, way) + cents_moved(moves, way)
  }

  for move in moves {
    @entries.push(Entry { source, way: move.way, amount: move.amount })
    @totals.get_or_insert(move.way, 0) += move.amount
  }
}

// What closing a ticket moves. A correction takes back its original's total, and where the way is
// unchanged, that leaves just the difference.
pub fn moves_for_closing(way: Way, total: Money, original: read Ticket?) -> List<Move> {
  claim every asked: Way {
    cents_moved(result, asked)
      == (if way == asked { total.units } else { 0 })
        - (if original is some(was) { ticket.cents_under(was, asked) } else { 0 })
  }

  // Nobody is told to refund and collect in the same way.
  claim every a, one in result {
    every b, other in result { a == b or one.way != other.way }
  }

  was = original else return [Move { way, amount: total }]
  if was.way == way { return [Move { way, amount: total - was.total() }] }
  [Move { way: was.way, amount: -was.total() }, Move { way, amount: total }]
}
