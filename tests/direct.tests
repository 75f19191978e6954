// Direct conversions, with no facts and no inverse: their refusals, their limits and their batches.

import ../labunits { Registry }
import ./helpers { refusal }

test refusal {
  "mbar", "psi"     => "accepted"
  "mbar", "mL/min"  => "different_things in to at 0..6"
  "lb/in^2", "psi"  => "different_things in to at 0..3"
  "rad/s", "Hz"     => "different_things in to at 0..2"
  "g/L", "mM"       => "different_things in to at 0..2"
  "mL/mn", "L/s"    => "unknown_unit in from at 3..5"
  "mL/min", "L/(s"  => "bad_syntax in to at 2..3"
  "1e200", "1e-200" => "out_of_range in to at 0..6"
}

test "a factor that a double can't hold is explained" {
  expect Registry.new().converter("1e200 m", "1e-200 m") fails problem
    and problem.reason is :out_of_range
    and problem.message
      == "can't convert 1e200 m to 1e-200 m: the conversion is outside the range of a double"
}

test "the limits on a unit are where NOTES.md says" {
  expect refusal("2^4095", "2^4094") == "accepted"
  expect refusal("2^-4095", "2^-4094") == "accepted"
  expect refusal("2^4096", "1") == "out_of_range in from at 0..1"
  expect refusal("2^4095*3", "1") == "out_of_range in from at 7..8"
  expect refusal("3^2584", "3^2583") == "accepted"
  expect refusal("3^2585", "1") == "out_of_range in from at 0..1"
  expect refusal("1e1233", "1e1232") == "accepted"
  expect refusal("2e1233", "1") == "out_of_range in from at 0..6"
  expect refusal("m^2147483646*m", "m^2147483647") == "accepted"
  expect refusal("s^-2147483647/s", "s^-2147483648") == "accepted"
  expect refusal("1e308 m", "m") == "accepted"
  expect refusal("m", "1e307 m") == "accepted"
  expect refusal(each("1e309 m", "1e-308 m"), "m") == "out_of_range in to at 0..1"
}

test "a batch is converted like its readings, one by one" (readings: List<F64>) {
  converter = Registry.new().converter("psi", "mbar")
  var batch = readings
  converter.convert_all(edit batch)
  expect batch.size == readings.size
  for at, reading in readings {
    expect if reading.is_nan() {
      batch[at].is_nan()
    } else {
      batch[at] == converter.convert(reading)
    }
  }
}
