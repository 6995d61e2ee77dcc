// What happened on one account in one calendar month.
import time { YearMonth }
import ./account { Code }
import ./books { Entry }
import ./units { Money }
import ./way { Way }

pub data Statement { opening: Money, entries: List<Entry>, closing: Money }

// What the entries come to in all the months before this one, counting months from year 0.
spec fn cents_before(entries: [Entry], way: Way, month: Int) -> Int {
  entries.sum(
    entry => if entry.way == way
        and count_of(entry.source.day.year, entry.source.day.month) < month {
      entry.amount.units
    } else {
      0
    }
  )
}

spec fn count_of(year: Int, month: Int) -> Int { year * 12 + month }

pub fn for_month(entries: [Entry], code: Code, month: YearMonth) -> Statement {
  // It closes on what the next month opens on, and its own entries make up the difference.
  spec count = count_of(month.year, month.month)
  claim result.opening.units == cents_before(entries, :account(code), count)
  claim result.closing.units == cents_before(entries, :account(code), count + 1)
  claim result.closing.units
    == result.opening.units + result.entries.sum(entry => entry.amount.units)

  // It shows nothing of another account or another month.
  claim every entry in result.entries {
    entry.way == :account(code) and entry.source.day.year_month() == month
  }

  way: Way = :account(code)
  var opening: Money = 0, closing: Money = 0, listed = List<Entry>()
  for entry in entries {
    if entry.way != way or entry.source.day.year_month() > month { continue }
    closing += entry.amount
    if entry.source.day.year_month() == month {
      listed.push(entry)
    } else {
      opening += entry.amount
    }
  }

  // They're out of order only if the clock has been set back.
  listed.sort_by(entry => entry.source.day)
  Statement { opening, entries: listed, closing }
}
