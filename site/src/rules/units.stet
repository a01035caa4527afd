// Lengths are kept in whole centimeters or millimeters, and are typed and shown in meters.

pub table Unit | per_meter: Int {
  centimeters  | 100
  millimeters  | 1000
}

// What a negative length begins with: "-" or "−". A spreadsheet only reads the hyphen.
pub type Sign = hyphen | minus

// Writes a length that's kept in this unit as meters, with no more decimals than it needs.
pub fn in_meters(length: Int, unit: Unit, sign: Sign) -> Text {
  text = "{F64(length) / F64(unit.per_meter)}"
  if sign == :minus { text.replace("-", "−") } else { text }
}
