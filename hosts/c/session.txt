barometer, in mbar: 101.325 101.5093 101.1716 101.2684 kPa
gas line, in psi: 99.97398 100.1558 99.82266 99.91811 kPa
regulator, in psig: 308.1681 308.5442 307.855 308.0525 kPa
water bath, in °F: 37 37.09962 36.91709 36.96939 °C
oven ramp, in °F/min: 10 10.01819 9.984864 9.994412 °C/min
drip, in drop/min: 60 60.10912 59.90918 59.96647 mL/h
counter, in Mcell/mL: 1500 1502.728 1497.73 1499.162 cell/µL
pump, in mL/min: can't convert mL/min to g/s: mL/min measures volume flow, but g/s measures mass flow; they differ by a factor of mass per volume
g/s
^^^
calorimeter, in Δ°C: can't convert Δ°C to °F: Δ°C is a difference, but °F is a level; a scale such as °C or K means a level by itself, and a difference after Δ or delta_, or in a compound unit
°F
^^
heat capacity, in J/g*K: this could be above or below the / before it; add parentheses, as in J/(kg*K) or mg/(100 mL)
J/g*K
   ^
coolant, in gal/min: "gal" could be a US or an imperial gallon; write gal_us or gal_uk
gal/min
^^^
