// Amounts of computing time, and how they're shown.

import ./events { Devices }

// Computing time, in microseconds of one device. It's only rounded when it's shown.
pub type Cost = i128 where it >= 0

pub fn of(time: Duration, devices: Devices) -> Cost { i128(time.micros()) * devices }

// Shows a cost in hours, to two places.
pub fn show(amount: Cost) -> Text {
  hundredths = amount.div_round(of(36s, 1), :half_up) else panic("the divisor isn't zero")
  "{hundredths / 100}.{Int(hundredths % 100).zero_pad(2)}"
}
