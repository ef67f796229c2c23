names,unit,places,from,until
gal|gals|gall|galls|gallon|gallons|Gal|Gals,US gal,US,,
gal|gals|gall|galls|gallon|gallons|Gal|Gals,imp gal,UK GB CA AU NZ,,
qt|qts|quart|quarts,US qt,US,,
qt|qts|quart|quarts,imp qt,UK GB CA AU NZ,,
pt|pts|pint|pints,US pt,US,,
pt|pts|pint|pints,imp pt,UK GB CA AU NZ,,
fl oz,US fl oz,US,,
fl oz,imp fl oz,UK GB CA AU NZ,,
l|L|ltr|litre|litres|liter|liters,modern litre,,,1901
l|L|ltr|litre|litres|liter|liters,old litre,,1901,1964
l|L|ltr|litre|litres|liter|liters,modern litre,,1964,
ml,modern ml,,,1901
ml,old ml,,1901,1964
ml,modern ml,,1964,
ton|tons|Ton|Tons,long ton,UK GB CA AU NZ,,
ton|tons|Ton|Tons,short ton,US CA,,
ton|tons|Ton|Tons,tonne,DE FR IT RU SU JP,,
cwt,long cwt,UK GB AU NZ,,
cwt,short cwt,US CA,,
hp|bhp,imp hp,US UK GB CA AU NZ FR IT,,
hp|bhp,PS,DE FR IT RU SU JP,,
mil|mils,thou,US UK GB CA AU NZ,,
mile|miles,statute mile,US UK GB CA AU NZ,,
kt|kts|knot|knots,Admiralty knot,UK GB CA AU NZ,,1970
kt|kts|knot|knots,old US knot,US,,1954
kt|kts|knot|knots,int knot,UK GB CA AU NZ,1970,
kt|kts|knot|knots,int knot,US,1954,
kt|kts|knot|knots,int knot,DE FR IT RU SU JP,,
°R|deg R,Rankine,US UK GB CA AU NZ,,
°R|deg R,Reaumur,DE FR IT RU SU,,
Zoll,in,DE,,
Zoll,Prussian Zoll,DE,,1872
gauge|gage|ga|Gauge|Gage|Ga|G,SWG,UK GB CA AU NZ,1884,
gauge|gage|ga|Gauge|Gage|Ga|G,BWG,UK GB AU NZ,,1884
gauge|gage|ga|Gauge|Gage|Ga|G,AWG,US CA,,
gauge|gage|ga|Gauge|Gage|Ga|G,BWG,US CA,,
gauge|gage|ga|Gauge|Gage|Ga|G,MSG,US CA,,
drill|Drill,twist drill,US UK GB CA AU NZ,,
No,twist drill,,,
No,SWG,,,
No,AWG,,,
No,BWG,,,
No,MSG,,,
