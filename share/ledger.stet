// What the shop has recorded of a buyer's money.
import time { Date }
import ./money { Money }

pub type Amount = Money where 0.01 <= it <= 100_000, "Enter an amount from 0.01 to 100,000."

pub table EntryKind | label: Str  | noun: Str {
  payment           | "Payment"   | "a payment"
  refund            | "Refund"    | "a refund"
  allowance         | "Allowance" | "an allowance"
}

// This is all that its buyer may see of an entry. Its note and who made it are saved apart.
pub data Entry { kind: EntryKind, amount: Amount, day: Date, is_struck_out: Bool = false }

// The oldest comes first. None is ever removed, so an entry goes by its position.
pub data Ledger { entries: List<Entry> = [] } where money_of(@entries) >= 0

fn money_of(entries: [Entry]) -> Money { entries.sum(it => it.worth()) }

// What this adds to its buyer's money.
pub fn Entry.worth(self) -> Money {
  if @is_struck_out { return 0 }
  if @kind is :refund { -Money(@amount) } else { @amount }
}

pub fn Ledger.money(self) -> Money {
  claim result >= 0
  claim result == @entries.sum(it => match (it.is_struck_out, it.kind) {
    (true, _) => Money(0)
    (false, :payment | :allowance) => it.amount
    (false, :refund) => -Money(it.amount)
  })

  money_of(@entries)
}

// This is none if refunds would then exceed payments plus allowances.
pub fn Ledger.plus(self, entry: Entry) -> Ledger? {
  claim (result is none) == (@money() + entry.worth() < 0)
  claim if result is some(longer) {
    longer.entries == @entries + [entry] and longer.money() == @money() + entry.worth()
  }

  checked(@entries + [entry])
}

// This is none if refunds would then exceed payments plus allowances.
pub fn Ledger.striking_out(self, position: Int) -> Ledger? {
  require 0 <= position < @entries.size
  claim (result is none) == (@money() < @entries[position].worth())
  claim if result is some(mended) {
    mended.money() == @money() - @entries[position].worth()
      and mended.entries.size == @entries.size
      and every i, was in @entries {
        mended.entries[i] == Entry { ..was, is_struck_out: was.is_struck_out or i == position }
      }
  }

  var entries = copy @entries
  entries[position].is_struck_out = true
  checked(entries)
}

fn checked(take entries: List<Entry>) -> Ledger? {
  if money_of(entries) < 0 { return none }
  Ledger { entries }
}
