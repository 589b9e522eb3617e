import fields
import time

// Money is exact to the cent. No rule turns it into a float.
pub type Euros = Decimal(2)
pub type Price = Euros where it > 0

// The rules count whole days, so that no time of day or time zone can move an order past a limit.
pub type Day = time.DayNumber

// `site` may be blank, and only an invented order has a tax rate.
pub data Order {
  key id: Int,
  day: Day,
  supplier: Text,
  purpose: Text,
  department: Text,
  buyer: Text,
  site: Text,
  net: Price,
  vat_percent: u8?,
  is_urgent: Bool,
}

pub Order is fields.Fields

// The amount with tax is only ever shown. Orders are judged by `net`.
pub fn Order.gross(self) -> Euros? {
  Euros.units((@net.units * (100 + Int(try @vat_percent)) + 50) / 100)
}
