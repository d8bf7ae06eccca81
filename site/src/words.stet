// How amounts and days are worded, so that every screen says them the same way.
import locale
import ../../share/money { Money }
import ../../src/shop { Shop }

pub fn price(amount: Money, shop: Shop) -> Text { locale.money(amount, shop.currency.code) }

pub fn spaces(count: Int) -> Text { count.with_noun("space", "spaces") }
pub fn days(count: Int) -> Text { count.with_noun("day", "days") }

pub fn can_wait(wait_days: Int) -> Text {
  if wait_days == 0 { "Ships the same day" } else { "Can wait {days(wait_days)}" }
}
