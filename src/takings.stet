// The money that counts on one day.
import time { Date }
import ./books { Entry, Kind }
import ./units { Money }
import ./way { Way }

// What came in one way. The payments are less any reversals.
pub data Till { tickets: Money = 0, corrections: Money = 0, payments: Money = 0 }

pub fn Till.total(self) -> Money { @tickets + @corrections + @payments }

spec fn cents_on(entries: [Entry], day: Date, way: Way, is_counted: fn(Kind) -> Bool) -> Int {
  entries.sum(
    entry => if entry.source.day == day and entry.way == way and is_counted(entry.source.kind) {
      entry.amount.units
    } else {
      0
    }
  )
}

pub fn till_on(entries: [Entry], day: Date, way: Way) -> Till {
  claim result.tickets.units == cents_on(entries, day, way, kind => kind is :ticket)
  claim result.corrections.units == cents_on(entries, day, way, kind => kind is :correction)
  claim result.payments.units == cents_on(entries, day, way, kind => kind is :payment | :reversal)

  // Each of the day's entries is in just one of those.
  claim result.total().units == cents_on(entries, day, way, _ => true)

  var till = Till {}
  for entry in entries {
    if entry.source.day != day or entry.way != way { continue }
    match entry.source.kind {
      :ticket => till.tickets += entry.amount
      :correction => till.corrections += entry.amount
      :payment | :reversal => till.payments += entry.amount
    }
  }

  till
}

// The day's tickets and corrections on all accounts. What an account pays is in a till instead.
pub fn charged_on(entries: [Entry], day: Date) -> Money {
  entries.sum(entry => {
    is_charge = entry.way is :account(_) and entry.source.kind is :ticket | :correction
    if entry.source.day == day and is_charge { entry.amount } else { 0 }
  })
}
