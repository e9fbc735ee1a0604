// The rules count in whole numbers, so that they can be proved exactly. What a person enters is in
// millimeters. Distances along a lane involve pi, so they are a thousand times finer.
pub type Millimeters = Int
pub type Micrometers = Int

pub const millimeters_per_meter = 1000
pub const micrometers_per_millimeter = 1000
pub const micrometers_per_meter = 1_000_000

pub fn to_meters(length: Millimeters) -> F64 { F64(length) / 1e3 }

pub fn fine_to_meters(length: Micrometers) -> F64 { F64(length) / 1e6 }

pub fn to_millimeters(meters: F64) -> Millimeters { (meters * 1e3).round().to_int_clamped() }

pub fn to_micrometers(meters: F64) -> Micrometers { (meters * 1e6).round().to_int_clamped() }

expect to_millimeters(1.2206) == 1221 and to_millimeters(-0.0004) == 0

// The millimeters that someone reads in a text such as "7.030".
pub spec fn read_back(text: [u8]) -> Int? {
  (meters, some(rest)) = text.cut('.') else return none
  if rest.size != 3 { return none }
  (try meters.parse_digits(10)) * 1000 + (try rest.parse_digits(10))
}

// Whether a text gives a fine length to the nearest millimeter.
pub spec fn is_rounded_from(text: [u8], length: Int) -> Bool {
  read_back(text) is some(millimeters) and -500 < millimeters * 1000 - length <= 500
}

// These write a length in meters, to the nearest millimeter, as a tape is read.
pub fn shown(length: Millimeters) -> Text {
  claim if length >= 0 { read_back(result) == length }

  digits =
    "{length.abs() / millimeters_per_meter}.{(length.abs() % millimeters_per_meter).zero_pad(3)}"
  if length < 0 { "-{digits}" } else { digits }
}

pub fn shown_fine(length: Micrometers) -> Text {
  claim if length >= -500 { is_rounded_from(result, length) }

  shown((length + micrometers_per_millimeter / 2).floor_div(micrometers_per_millimeter))
}

expect shown(7_030) == "7.030" and shown(-5) == "-0.005" and shown_fine(84_389_500) == "84.390"
