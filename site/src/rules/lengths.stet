// The rules count in whole numbers, so that they can be proved exactly. What a person enters is in
// millimeters. Distances along a lane involve pi, so they are a thousand times finer.
pub type Millimeters = Int
pub type Micrometers = Int

pub const millimeters_per_meter = 1000
pub const micrometers_per_millimeter = 1000
pub const micrometers_per_meter = 1_000_000

pub fn to_meters(length: Millimeters) -> F64 { F64(length) / 1e3 }

pub fn fine_to_meters(length: Micrometers) -> F64 { F64(length) / 1e6 }

pub fn to_millimeters(meters: F64) -> Millimeters { (meters * 1e3).round().to_int_clamped() }

expect to_millimeters(1.2206) == 1221 and to_millimeters(-0.0004) == 0

// These write a length in meters, to the nearest millimeter, as a tape is read.
pub fn shown(length: Millimeters) -> Text { to_meters(length).to_fixed(3) }

pub fn shown_fine(length: Micrometers) -> Text {
  shown((length + micrometers_per_millimeter / 2).floor_div(micrometers_per_millimeter))
}

expect shown(7_030) == "7.030" and shown_fine(84_389_500) == "84.390"
