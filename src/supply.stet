// The simple model of voltage drop: P watts through R ohms, at a nominal V volts, lose P * R / V
// volts.
//
// Drops are kept as watts times microohms, without the division, so that they add up exactly.

pub type Volts = Int where 1 <= it <= 1_000_000, "must be from 1 to 1000000"
pub type Percent = Decimal(2) where 0 <= it <= 100, "must be from 0 to 100"
pub type VoltsLost = Decimal(3)

pub data Supply { volts: Volts, max_drop: Percent }

// The greatest drop that's allowed, in watts times microohms.
pub fn Supply.allowed_drop(self) -> Int {
  // A percent's units are parts in 10,000, and an ohm is 1,000,000 microohms.
  @volts * @volts * @max_drop.units * 100
}

// 6% of 400 V is 24 V, which 96 kW loses in 0.1 ohms.
expect Supply { volts: 400, max_drop: 6 }.allowed_drop() == 96_000 * 100_000

// Converts watts times microohms to volts, to the nearest millivolt.
pub fn Supply.drop_in_volts(self, drop: Int) -> VoltsLost {
  VoltsLost.from_ratio(drop, @volts * 1_000_000, :half_up)
    else panic("millivolts are the smaller number")
}

expect Supply { volts: 400, max_drop: 6 }.drop_in_volts(96_000 * 100_000) == 24
