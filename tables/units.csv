unit,definition,zero,also,description
pi,[pi],,,pi
m,[length],,metre|metres|meter|meters,metre
mm,0.001 m,,millimetre|millimetres|millimeter|millimeters,millimetre
cm,0.01 m,,,centimetre
dm,0.1 m,,,decimetre
km,1000 m,,,kilometre
um,0.001 mm,,micron|microns,micrometre
in,25.4 mm,,"""|ins|inch|inches|In|Inch",inch of 25.4 mm
thou,0.001 in,,,thousandth of an inch
ft,12 in,,'|foot|feet|Ft,foot
yd,3 ft,,yds|yard|yards,yard
statute mile,5280 ft,,mi,statute mile
nmi,1852 m,,,international nautical mile
Admiralty mile,6080 ft,,,Admiralty nautical mile
old US nmi,1853.248 m,,,US nautical mile until 1954
Prussian Zoll,26.1545 mm,,,Prussian inch
liniya,0.1 in,,,Russian line
vershok,1 3/4 in,,,Russian vershok
arshin,28 in,,,Russian arshin
shaku,10/33 m,,,Japanese shaku
sun,0.1 shaku,,,Japanese sun
cmil,1/4 pi thou^2,,circular mil|circular mils,circular mil
cc,1 cm^3,,ccm,cubic centimetre
modern litre,1 dm^3,,,litre of 1 dm3
old litre,1.000028 dm^3,,,litre of 1901 to 1964
modern ml,0.001 modern litre,,,millilitre of 1 cm3
old ml,0.001 old litre,,,millilitre of 1901 to 1964
US gal,231 in^3,,US gals|US gallon|US gallons|US Gal|US Gals,US liquid gallon
imp gal,4.54609 dm^3,,imp gals|imp gallon|imp gallons|Imp gal|Imp gals|Imp Gal|Imp Gals,imperial gallon
US qt,1/4 US gal,,,US liquid quart
imp qt,1/4 imp gal,,,imperial quart
US pt,1/8 US gal,,,US liquid pint
imp pt,1/8 imp gal,,,imperial pint
US fl oz,1/16 US pt,,,US fluid ounce
imp fl oz,1/20 imp pt,,,imperial fluid ounce
s,[time],,sec|secs|second|seconds,second
min,60 s,,mins|minute|minutes,minute
h,60 min,,hr|hrs|hour|hours,hour
mph,1 statute mile/h,,,statute mile per hour
int knot,1 nmi/h,,,international knot
Admiralty knot,1 Admiralty mile/h,,,Admiralty knot
old US knot,1 old US nmi/h,,,US knot until 1954
deg,[angle],,°|degs|degree|degrees,degree of angle
arcmin,1/60 deg,,,minute of angle
arcsec,1/60 arcmin,,,second of angle
rad,180 deg/pi,,radian|radians,radian
mrad,0.001 rad,,,milliradian
gon,0.9 deg,,,gon
rev,360 deg,,revs|turn|turns,revolution
rpm,1 rev/min,,,revolution per minute
kg,[mass],,kgs|Kg,kilogram
g,0.001 kg,,gram|grams,gram
tonne,1000 kg,,tonnes,metric tonne
lb,0.45359237 kg,,lbs|pound|pounds|Lb|Lbs,avoirdupois pound
oz,1/16 lb,,ozs|ounce|ounces,avoirdupois ounce
long cwt,112 lb,,,hundredweight of 112 lb
short cwt,100 lb,,,hundredweight of 100 lb
long ton,2240 lb,,long tons,ton of 2240 lb
short ton,2000 lb,,short tons,ton of 2000 lb
pood,16.3804964 kg,,pud,Russian pood
kan,3.75 kg,,,Japanese kan
gn,9.80665 m/s^2,,,standard gravity
N,1 kg m/s^2,,newton|newtons,newton
daN,10 N,,,decanewton
kN,1000 N,,,kilonewton
kgf,1 kg gn,,kp,kilogram-force
lbf,1 lb gn,,,pound-force
ozf,1 oz gn,,,ounce-force
kip,1000 lbf,,kips,kip
slug,1 lbf s^2/ft,,slugs,slug
Nm,1 N m,,,newton metre
mkp,1 m kgf,,kpm,metre kilopond
Pa,1 N/m^2,,,pascal
hPa,100 Pa,,,hectopascal
kPa,1000 Pa,,,kilopascal
MPa,1000 kPa,,,megapascal
bar,100 kPa,,,bar
mbar,0.001 bar,,mb,millibar
psi,1 lbf/in^2,,,pound-force per square inch
ksi,1000 psi,,,kip per square inch
atm,101325 Pa,,,standard atmosphere
at,1 kgf/cm^2,,,technical atmosphere
pz,1 kPa,,,pieze
hpz,100 pz,,,hectopieze
mm Hg,13595.1 kg gn mm/m^3,,,conventional millimetre of mercury
in Hg,25.4 mm Hg,,""" Hg|ins Hg",conventional inch of mercury
mm water,1000 kg gn mm/m^3,,mm WS,conventional millimetre of water
in water,25.4 mm water,,in wg,conventional inch of water
J,1 N m,,,joule
kJ,1000 J,,,kilojoule
kcal,4186.8 J,,,International Table kilocalorie
Btu,1055.05585262 J,,B Th U,International Table British thermal unit
W,1 J/s,,watt|watts,watt
kW,1000 W,,,kilowatt
imp hp,550 ft lbf/s,,,horsepower of 550 ft lbf/s
PS,75 kgf m/s,,CV|ch,metric horsepower
K,[temperature],0,°K|deg K|kelvin,kelvin
deg C,1 K,273.15,°C|C|degrees C|Celsius|centigrade,degree Celsius
deg F,5/9 K,459.67,°F|F|degrees F|Fahrenheit,degree Fahrenheit
Rankine,5/9 K,0,,degree Rankine
Reaumur,5/4 K,218.52,,degree Reaumur
A,[current],,amp|amps,ampere
V,1 W/A,,volt|volts,volt
ohm,1 V/A,,ohms,ohm
SWG,[gauge],,swg|IWG,Imperial Standard Wire Gauge
AWG,[gauge],,awg|B & S|B & S gauge|B & S ga,American or Brown & Sharpe gauge
BWG,[gauge],,bwg|Stubs,Birmingham or Stubs iron wire gauge
MSG,[gauge],,msg,Manufacturers' Standard Gauge for sheet steel
twist drill,[gauge],,,number or letter drill
