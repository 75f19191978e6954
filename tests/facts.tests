// Conversions through facts, such as a molar mass or a density.

import ../labunits { Registry }
import ./helpers { converter_for, refusal, sample_lab, summary, why }

// Returns the converted reading to ten digits, and then what each fact did.
fn logged(
  reading: F64,
  from: Str,
  to: Str,
  facts: List<Text>,
  lab: Registry = Registry.new(),
) -> Text {
  converter = converter_for(lab, from, to, :facts(facts))
  converted = converter.convert(reading)
  var line = converted.to_fixed(if converted < 10.0 { 9 } else { 8 })
  for at in 0..facts.size {
    line.add(" {converter.use_of_fact(at) else panic("it's used")}")
  }

  expect converter.use_of_fact(-1) is none and converter.use_of_fact(facts.size) is none
  line
}

test logged {
  90.0, "mg/dL", "mmol/L", ["180.16 g/mol"]             => "4.995559503 divided"
  5.0, "mM", "mg/dL", ["180.16 g/mol"]                  => "90.08000000 multiplied"
  90.0, "mg/dL", "mmol/L", ["1 mol/(180.16 g)"]         => "4.995559503 multiplied"
  5.0, "mM", "mg/dL", ["1 mol/(180.16 g)"]              => "90.08000000 divided"
  37.0, "%", "mol/L", ["1.19 g/mL", "36.46 g/mol"]      => "12.07624794 multiplied divided"
  37.0, "%", "mol/L", ["36.46 g/mol", "1.19 g/mL"]      => "12.07624794 divided multiplied"
  50.0, "ppm", "mg/m^3", ["28.01 g/mol", "24.45 L/mol"] => "57.28016360 multiplied divided"
  10.0, "kPa", "m", ["1000 kg/m^3", "1 g0"]             => "1.019716213 divided divided"
  250.0, "mV", "Δ°C", ["10 mV/°C"]                      => "25.00000000 divided"
  4.0, "J/K", "J", ["10 Δ°C"]                           => "40.00000000 multiplied"
  100.0, "mL/L", "g/L", ["0.789 g/mL"]                  => "78.90000000 multiplied"
  10.0, "°C", "°F", []                                  => "50.00000000"
}

test "a fact can be a lab's unit, and holds for its converter alone" {
  var lab = Registry.new()
  lab.define("ethanol", "0.789 g/mL", :without_prefixes)
  expect logged(120.0, "mL/min", "g/s", ["1 ethanol"], lab) == "1.578000000 multiplied"
  expect logged(90.0, "mg/dL", "mmol/L", ["180.16 g/mol"], lab) == "4.995559503 divided"
  expect lab.converter("mg/dL", "mmol/L") fails e and e.reason is :different_things
  expect lab.converter_with_facts("mg/dL", "mmol/L", []) fails e and e.reason is :different_things
}

test "a scale in a compound fact is a difference, even where a gas's temperature was meant" {
  gas_constant = "8.314 J/(mol*K)"
  expect logged(1.0, "ppm", "umol/m^3", [each("1 atm/(25 °C)", "1 atm/(25 ΔK)"), gas_constant])
    == "487.49097907 multiplied divided"
  expect logged(1.0, "ppm", "umol/m^3", ["1 atm/(298.15 K)", gas_constant])
    == "40.87631889 multiplied divided"
}

test "a temperature as a fact is refused, with the advice to give it in kelvins" {
  gas: List<Text> = ["1 atm", "8.314 J/(mol*K)"]
  expect refusal("ppm", "umol/m^3", :facts(gas + ["25 °C"])) == "ambiguous in third_fact at 3..6"
  expect refusal("ppm", "umol/m^3", :facts(gas + ["300 K"])) == "ambiguous in third_fact at 4..5"
  expect why("ppm", "umol/m^3", :facts(gas + [each("25 °C", "300 K")]))
    == "a fact can't be a level; Δ°C is only for a change, and an absolute temperature, "
      + "as in the gas law, has to be in kelvins, as in 298.15 ΔK"
  expect logged(1.0, "ppm", "umol/m^3", gas + ["298.15 ΔK"])
    == "40.87631889 multiplied divided divided"
}

test "a gauge's pressure as a fact is refused, with nothing about kelvins" {
  expect sample_lab().converter_with_facts("L", "J", ["10 psig"]) fails e
    and e.reason is :ambiguous
    and (e.span.start, e.span.end) == (3, 7)
    and e.message == "a fact can't be a level; for a difference, write Δ, as in 10 Δ°C"
}

// Whether the example that ends a message, used as a fact, gives a gas's density at 25 °C.
fn shows_room_temperature(message: Str) -> Bool {
  example = message.split_text(", as in ").last() else return false
  logged(1.0, "ppm", "umol/m^3", ["1 atm", "8.314 J/(mol*K)", example]).starts_with("40.876")
}

test "every temperature, and no other level, is shown a fact that's right for the gas law" {
  var lab = Registry.new()
  lab.define("celsius", "°C", :with_prefixes)
  lab.define_scale("°Ré", "1.25 K", "0 °C")
  lab.define_scale("psig", "psi", "1 atm")
  lab.define_scale("depth", "m", "0 m")
  (before, after) = each(("25 ", ""), ("25", ""), ("5*5*(", ")"), ("250 ", "/10"), ("1/", "⁻¹"))

  for name in ["°C", "℃", "degF", "°R", "K", "mK", "kcelsius", "°Ré", "psig", "depth"] {
    fact = "{before}{name}{after}"
    expect lab.converter_with_facts("L", "J", [fact]) fails e
      and if name is "psig" | "depth" {
        not e.message.contains("kelvin") and not e.message.contains("K")
      } else {
        shows_room_temperature(e.message)
      }
  }
}

test refusal {
  "%", "mol/L", :facts(["36.46 g/mol"])                    => "different_things in to at 0..5"
  "mg/dL", "mmol/L", :facts(["180.16 g/mol", "1.03 g/mL"]) => "fact_not_needed in second_fact at 0..9"
  "ppm", "mg/kg", :facts(["28.01 g/mol"])                  => "fact_not_needed in first_fact at 0..11"
  "%", "mL/L", :facts(["28.01 g/mol"])                     => "fact_not_needed in first_fact at 0..11"
  "mg/dL", "mmol/L", :facts(["180.16 g/mol", "10"])        => "ambiguous in to at 0..6"
  "mL/min", "L/h", :facts(["0.789 g/mL", "0.998 g/mL"])    => "ambiguous in to at 0..3"
  "m", "ft", :facts(["1"])                                 => "ambiguous in to at 0..2"
  "mV", "°C", :facts(["10 mV/°C"])                         => "level_and_difference in to at 0..3"
  "K", "mV", :facts(["10 mV/°C"])                          => "level_and_difference in to at 0..2"
  "°C", "°F", :facts(["1 s"])                              => "level_and_difference in to at 0..3"
  "J/K", "J", :facts(["10 °C"])                            => "ambiguous in first_fact at 3..6"
  "g/kg", "mL/L", :facts(["0.789 g/mL"])                   => "different_things in to at 0..4"
  "g/kg", "mL/L", :facts(["0.789 g/mL", "0.998 g/mL"])     => "different_things in to at 0..4"
  "mmol/mol", "mg/L", :facts(["1 kg/L"])                   => "different_things in to at 0..4"
  "mmol/kg", "mL/L", :facts(["46.07 g/mol"])               => "different_things in to at 0..4"
  "mg/dL", "mmol/L", :facts(["g/mol"])                     => "bad_syntax in first_fact at 0..5"
  "mg/dL", "mmol/L", :facts(["0 g/mol"])                   => "out_of_range in first_fact at 0..1"
  "mg/dL", "mmol/L", :facts(["1 kg/L", "180.16 g/mool"])   => "unknown_unit in second_fact at 9..13"
  "g", "mol", :facts(["1e400 g/mol"])                      => "out_of_range in to at 0..3"
}

test "a fifth fact is out of range" {
  facts = List<Text>.filled(each(5, 6, 100), "180.16 g/mol")
  expect refusal("mg/dL", "mmol/L", :facts(facts)) == "out_of_range in fifth_fact at 0..12"
}

test "faulty texts are reported first, in order" {
  expect refusal("x", "y", :facts(["z"])) == "unknown_unit in from at 0..1"
  expect refusal("°C", "y", :facts(["z"])) == "unknown_unit in to at 0..1"
  expect refusal("°C", "m", :facts(["1 s", "1 x", "y"])) == "unknown_unit in second_fact at 2..3"
  expect refusal("g/kg", "mL/L", :facts(["1", "2", "x", "y"])) == "bad_syntax in third_fact at 0..1"
  expect refusal("m", "m", :facts(["1", "2", "3", "x", "5"])) == "bad_syntax in fourth_fact at 0..1"
}

test "a fact's missing number is reported before any fault but a stray character" {
  expect refusal("g", "mol", :facts([each("g/mool", "g*10E9")]))
    == "bad_syntax in first_fact at 0..6"
  expect refusal("g", "mol", :facts(["g,mol"])) == "bad_syntax in first_fact at 1..2"
}

test "a fact that isn't needed is the text that's shown" {
  expect Registry.new().converter_with_facts("g", "kg", ["2 m"]) fails problem
    and summary(problem) == "fact_not_needed in first_fact at 0..3"
    and problem.message == "can't convert g to kg: the fact 2 m isn't needed"
    and problem.excerpt == "2 m\n^^^"
}

test "only the final factor is rounded, or has to be in range" {
  expect Registry.new().converter_with_facts("g", "A", ["0.1 s/g", "3 A/s"]).convert(1.0) == 0.3
  huge: List<Text> = ["1e1200 s/g", "1e1200 m/s", "1e1200 m/mol", "2e-1200 A/mol"]
  expect logged(1.0, "g", "A", huge) == "2.000000000 multiplied multiplied divided multiplied"
}

test "an ambiguity shows two ways" {
  expect why("mg/dL", "mmol/L", :facts(["180.16 g/mol", "10"]))
    == "the facts fit in more than one way; you could divide by 180.16 g/mol and multiply by 10, "
      + "or else divide by 180.16 g/mol and divide by 10"
}

test "a mismatch names each quantity that would do as one more fact" {
  expect why("%", "mol/L", :facts(["36.46 g/mol"]))
    == "% is a plain number, but mol/L measures molar concentration; "
      + "with the facts, they still differ by a factor of mass per volume"
  expect why("m", "m^3", :facts(["2 m"])).ends_with(" by a factor of length, or of volume")
  expect why("cd", "mol", :facts(["2 m"])).ends_with("; the facts don't lead from one to the other")
  expect why("mV", "ΔK", :facts(["10 mV/C"])).ends_with("; for a temperature, write degC or degF")
}

test "a refused fraction says what's lacking" {
  expect why("mmol/mol", "mg/L", :facts(["1 kg/L"]))
    == "mmol/mol is a fraction by amount of substance, "
      + "and no fact has amount of substance in what it measures"
  expect why("mmol/kg", "mL/L", :facts(["46.07 g/mol"]))
    == "mL/L is a fraction by volume, and no fact has length in what it measures"
  expect why("g/kg", "mM", :facts([each("1 mol/L", "1 s")]))
    .ends_with("g/kg is a fraction by mass, and no fact has mass in what it measures")
  expect why("g/kg", "mL/L", :facts(["0.789 g/mL"])) == why("g/kg", "mL/L", :facts([]))
}

test "other refusals name the text that's in the way" {
  expect why("ppm", "%", :facts([" 28.01\tg/mol\n"])) == "the fact 28.01 g/mol isn't needed"
  expect why("mV", "°C", :facts(["10 mV/°C"])).starts_with("°C is a level, and with a fact neither")
  expect why("K", "mV", :facts(["10 mV/°C"])).starts_with("K is a level, and with a fact neither")
  expect why("J/K", "J", :facts(["10 °C"])).starts_with("a fact can't be a level")
}
