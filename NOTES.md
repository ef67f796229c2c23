# Notes

## Rules that must always hold

1. A part that I make within the converted limits is within the drawing's tolerance, whether that's
   the size's own or the title block's, on a tool that's out by just the `tool-error` that I gave.
   This has no exception.
2. I lose no more of the tolerance than my tool's resolution forces, and the value that I'm told to
   aim for is within the limits. The one exception to losing no more is that pi is taken to 40
   places, so a reading that they can't show to be within a limit is left out.
3. Nothing is rounded on the way: where the definitions are exact, so is the arithmetic.
4. A gallon or a gauge that could mean two things is never chosen for me.
5. A temperature difference is never converted as though it were a temperature.
6. I never get an answer in units that measure something else.
7. A stock size is never said to fit when it's outside the drawing's tolerance.
8. A sum that I write with a dash gets the same reply as it does without the dash.
9. A dash between two different units never gives me a range.
10. Each choice that I'm offered for a size is accepted, and means what it says.
11. A dash with a space on both sides or on neither never gives me one of two minus deviations,
    unless I put a slash between them.
12. A general tolerance never replaces or changes one that a size has of its own.
13. Adding `block-unit` to a request that gets `ok` never changes the reply, if the block itself is
    accepted.
14. With a `tool-error` of zero, the reply is the same as with none, apart from its `tool-error`
    line. That line counts towards the size of a datagram, as any does.
15. `exact`, the stock size that's named and `stock-fits` are about the part. In an `ok`, they never
    depend on the tool's error.
16. One size that's written twice, in any two units, is never added to itself.
17. An error other than zero never gets me figures for a quantity that's marked as a difference.
18. No row in capitals can hide a meaning of a doubtful name.

## Other rules

- A bare `40 °F` is asked about, and the request has to say whether it's a temperature or a
  difference.
- A request is refused if no reading of the tool lies within the tolerance.
- A stock size that's within tolerance is offered before a nearer one that isn't. If there's none,
  the nearest is offered, marked as not fitting.
- Whoever starts the server supplies the tables, as a folder of CSV files. The ones here take a
  British "gauge" after 1884 for SWG, as aircraft drawings do.
- A mass is read as its weight, as in `lb/sq in`, on the drawing or the tool, when only that makes
  the dimensions agree, and the reply says so.
- The drawing's origin says nothing about the tool, whose names have their present-day meanings from
  any country. So a tool can be in `l` or `US gal`, but not in `gal` or `hp`.
- The tool's error is added before anything is rounded. So one that isn't a whole number of steps
  can decide whether the tool is too coarse, and a reading can be below zero.
- `tool-error` is checked straight after the tool, and its unit before its number. The choices for a
  comma in it stand for just the number, so its sign and its unit have to be kept.
- A mass in `tool-error` is read as its weight, as in `2 lb/sq in`, with no `read` line.
- A `tool-error` of `16 gauge` is asked about, as a tool in `gauge` is, though each choice is then
  `bad_request`.
- `delta`, `diff` and `difference` mark a difference, as `rise` does. One on a tool that's out is
  refused after any doubt or mistake in the quantity itself.
- A name whose listed meanings all belong to other places or years is asked about. In the year that
  a meaning changed, both apply.
- A gauge number that only one of the possible gauges has doesn't settle which is meant.
- A name matches as the tables spell it, or else in capitals. `mPa` isn't `MPa`.
- A spelling in capitals is known without its points and spaces, so `G.A.L.` needs the meanings of
  `gal`. Each needs the same years, and has to list each of its places, in any order and in any
  number of rows. An empty cell doesn't list them. The spelling can have more meanings besides.
- Single letters that spell a name are that name, so `m.m.²` is mm² and `K W` is kW. They stay apart
  if the name is just their product, as with `N m`, or if there's a `*` between them.
- A number with no unit is refused, whatever the origin, unless it can share one or take the title
  block's. One end of a range can take any unit from the other, except after a dash. With no block,
  a size that can't take its tolerance's unit is refused before its slash is asked about, as in
  `8/10 ± 30 arcmin`. With or without one, so is a size that can't lend its own, as in
  `8/10 ft ± 1`.
- A bare deviation can be in feet or metres if it doesn't get them from the size. So
  `5000 +50 -20 ft` is read, but `5000 ft +50 -20 ft` isn't.
- A bare tolerance that takes the title block's unit does so even if that's feet or metres. With
  `block-unit: m`, `2 ± 5` allows 5 m.
- In `1.250 +2 -1 thou`, only the size takes the block's unit, and both deviations are in thou.
- `16 SWG ± .004` is `unreadable` even with a block, since its tolerance shares the gauge.
- On a tool for lengths, `1.250 MIN` is a minimum if there's a `block-unit`, or a mark of a diameter
  or a radius. Otherwise it's minutes.
- With a block, what may be a thread is refused before its slash is asked about, as in `6/32-40`.
- The block is checked after the tool, its error, the origin and the kind, and before the quantity.
  Its first doubt or mistake is the one that's reported. An empty field or entry is a mistake.
- A class can be in capitals or small letters, and its `±` can be `+/-`. Its amount can be a sum,
  but not a percentage. For `angles`, `min` and `sec` are parts of a degree too.
- The N of `up to N` is a bare number. A sum is compared with it whole, so `5'-3"` is 63.
- `1.` is a decimal with no places, so only `decimals` or `up to` covers it.
- A size that's for reference keeps a tolerance of its own.
- A quantity can have only one mark of a diameter or a radius, which can also stand outside its
  brackets, `TYP` or `REF`. In a quantity that has a power or a unit below the line, `rad` is always
  the radian.
- A dash between such a mark and the size, as in `R-16`, is refused, and isn't a minus.
- A radius is still refused if its `stock` names no list.
- A comma is a decimal point, but `1,500` is asked about. The choices for a shortened second limit
  have points, so `1,495/.505 in` gets the same two as `1.495/.505 in`. In the two ranges that other
  limits with a slash are offered, a comma that isn't in doubt stays, as in `0,998 to 1.002`.
- A shortened second limit isn't asked about if it has no unit or is in a gauge, since neither
  choice could be used.
- 1 counts as a power of two, so `3/1` is a fraction.
- A size with a doubtful slash is offered as a range only if it's the whole quantity, and as a
  fraction only if it isn't in a gauge. So `8/10 ± 1 psi` and `16/18 SWG` have one choice each, and
  `16/18 SWG max` has none. A deviation is offered both readings, though only the fraction can stand
  in its place.
- A choice settles only what was asked about. The request can still be refused for something else,
  such as its unit, its length, or a tool that's too coarse for `1.505 to 1.505`.
- A lone deviation, as in `.500 -.002 in`, is refused. Both have to be given. So `45°-30'+15'` is
  refused too, since its dash makes a sum.
- A minus deviation of zero counts as one, so `.250-0-.003 in` is refused.
- In what looks like two limits with a dash between them, a dash in the second joins a sum, and
  isn't a deviation's minus. That's when the second begins at least as high as the first
  (`12° - 13°-30'`), or both are sums that begin in one unit and the second doesn't begin with 0
  (`13°30' - 12°-30'`).
- At the ends of a range with a dash or a slash, two names are the same unit only if the tables make
  them one, so `°C` isn't `K` and `lb` isn't `lbf`. A compound unit is the same as any unit of its
  size, so `lb/sq in` is `psi`. A range with a sum at either end needs `to`.
- The numbers of a range with a dash have to rise without the first one's sign. So `-20-40 °C` ends
  at +40, and `-40-20 °C`, which could end at -20, is refused.
- Everything after a slash or `per` is below the line.
- `'` and `"` are feet and inches, and minutes and seconds are times, except in a quantity that also
  has degrees of angle. So `45 ± 30'` is in feet, and on a tool for angles it's `wrong_dimension`.
  A tool in minutes of angle is written `1 arcmin`.
- A digit straight after a unit, as in `in2`, is a power only if it's from 2 to 9 and doesn't begin
  a number. So `5ft0"` and `5ft2 1/2in` are sums, but `5ft6"` is refused.
- A part of a sum is whole by its value, so `5.0 ft 3 in` is a sum. A mass counts as its weight
  there, as in `2 lbf 4 oz`. But `1 ft 3 oz` is `wrong_dimension`.
- A doubtful slash or comma in a sum is asked about only if one of its readings makes a sum, and a
  comma is offered only those that do. So `8/10 cm 3 mm` is `unreadable`, and `1,500 ft 6 in` has
  one choice. A doubtful name there is offered all of its meanings.
- A number after `letter` is treated as one after `No.` is. Either is `unreadable` with a name that
  isn't in the tables, as in `#10 UNF`.
- A gauge number can be a size or a limit, but not a deviation, or a tool's step or error.
- A word for degrees beside a temperature scale is part of the scale's name, and not an angle. So
  `40 degrees Fahrenheit` and `40 F°` are both `40 °F`, and are asked about as it is.
- A degree in a compound unit or in `tool-error` is always a difference. A temperature can't have a
  percent tolerance.
- Pi cancels exactly, so `5° ± 5°` has a low limit of 0 in radians too. It also cancels between a
  limit and the tool's error. A stock size that's exactly on a limit fits, even with pi in both.
- Where pi doesn't cancel, a `value` with over some 40 digits is wrong in its last ones, and a stock
  size that's as close as that to a limit is said not to fit.
- The nominal size of a range is its middle, and that of a maximum or a minimum is the limit itself.
- A value halfway between two readings goes to the even number of steps. Of two stock sizes that are
  equally near, the first listed is offered.
