import ./parcel { march }

pub fn entry(kind: EntryKind, amount: Amount) -> Entry { Entry { kind, amount, day: march(1) } }

test "money is payments plus allowances, less refunds, and what's struck out doesn't count" {
  ledger = Ledger { entries: [entry(:payment, 30), entry(:allowance, 4.5), entry(:refund, 2)] }
  expect Ledger {}.money() == 0 and ledger.money() == 32.5
  expect ledger.striking_out(0)?.money() == 2.5 and ledger.striking_out(2)?.money() == 34.5
}

test "refunds can equal payments plus allowances, and never exceed them" {
  ledger = Ledger { entries: [entry(:payment, 90), entry(:allowance, 9), entry(:refund, 90)] }
  expect ledger.plus(entry(:refund, 9))?.money() == 0 and ledger.plus(entry(:refund, 9.01)) is none
  expect ledger.striking_out(1)?.money() == 0 and ledger.striking_out(0) is none
}
