// How amounts and days are worded, so that every screen says them the same way.
import locale
import time { Date }
import ../../share/ledger { Entry }
import ../../share/money { Money }
import ../../share/parcel { Parcel }
import ../../src/shop { Shop }

pub fn price(amount: Money, shop: Shop) -> Text { locale.money(amount, shop.currency.code) }

pub fn balance(owed: Money, credit: Money, shop: Shop) -> Text {
  if owed > 0 { return "Owes {price(owed, shop)}" }
  if credit > 0 { "In credit {price(credit, shop)}" } else { "Paid up" }
}

pub fn paid_or_owes(owed: Money, shop: Shop) -> Text {
  if owed > 0 { "Owes {price(owed, shop)}" } else { "Paid" }
}

// This is none unless the box owes something.
pub fn still_owes(owed: Money?, shop: Shop) -> Text? {
  amount = try owed
  if amount > 0 { "This box still owes {price(amount, shop)}." } else { none }
}

// Such as "payment of $9.00 on Mar 1, 2027".
pub fn entry(it: Entry, shop: Shop) -> Text {
  "{it.kind.name} of {price(it.amount, shop)} on {locale.date(it.day)}"
}

pub fn spaces(count: Int) -> Text { count.with_noun("space", "spaces") }
pub fn days(count: Int) -> Text { count.with_noun("day", "days") }

pub fn can_wait(wait_days: Int) -> Text {
  if wait_days == 0 { "Ships the same day" } else { "Can wait {days(wait_days)}" }
}

// Such as "Thu, Mar 4".
pub fn day(date: Date) -> Text {
  "{locale.date(date, :short_weekday)}, {locale.date(date, :month_and_day)}"
}

pub fn time_left(deadline: Date, today: Date) -> Text {
  left = time.days_between(today, deadline)
  match left {
    0 => "Today"
    1 => "Tomorrow"
    else => if left > 0 { "In {days(left)}" } else { "{days(-left)} overdue" }
  }
}

pub fn could_wait(deadline: Date) -> Text {
  "This box is still open, and could wait until {day(deadline)}."
}

pub fn room(parcel: Parcel) -> Text {
  "{parcel.size().name} box, {parcel.space_used()} of {spaces(parcel.size().capacity)}"
}

pub fn contents(parcel: Parcel) -> Text { parcel.items.map(item => item.name).join(", ") }
