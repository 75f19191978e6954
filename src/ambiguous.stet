// Familiar names that mean different things to different people.

// Says what such a name could mean, and what to write instead. Returns none for any other name.
pub table advice(name: Str) -> Str? {
  "gal"            => "a US or an imperial gallon; write gal_us or gal_uk"
  "floz"           => "a US or an imperial fluid ounce; write floz_us or floz_uk"
  "oz"             => "a mass or a volume; write oz_av, floz_us or floz_uk"
  "ton"            => "1000 kg, 2000 lb or 2240 lb; write one of those"
  "cal"            => "a thermochemical or a steam-table calorie; write cal_th or cal_it"
  "kcal"           => "a thermochemical or a steam-table kilocalorie; write kcal_th or kcal_it"
  "hp"             => "mechanical or metric horsepower; write 550 ft*lbf/s or 75 kgf*m/s"
  "mil"            => "0.001 in, a milliliter or an angle; write the one that you mean"
  "ppt"            => "parts per thousand or per trillion; write 1e-3 or 1e-12"
  "G"              => "gauss or standard gravity; write 1e-4 T or g0"
  "pH"             => "acidity, which has no conversion factor, or a picohenry; for that, write 1e-12 H"
  "psig" or "barg" => "measured from any air pressure; define it as a scale, with your lab's zero"
  else             => none
}
