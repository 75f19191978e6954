// Likely mistakes that are accepted, as README.md says under "What it can't catch".

import ./helpers { convert }

test "a fraction has no kind inside a longer unit" {
  expect convert(1.0, "mg/kg/h", "mL/L/h") == 0.001
}

test "each slash divides" { expect convert(1.0, "mV/g/L", "mV/g/mL") == 0.001 }

test "a percent sign beside a unit or a number is a factor" {
  expect convert(1.0, "mol %", "mmol") == 10.0
  expect convert(1.0, "1.19(2%)", "1") == 0.0238
}

test "a gauge's scale in a fact gives a pressure above the gauge's zero" {
  expect convert(100.0, "mV", "kPa", :facts(["10 mV/psig"])).to_fixed(8) == "68.94757293"
}
