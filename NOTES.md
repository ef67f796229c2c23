# Notes

## Rules that must always hold

1. A part that I make within the converted limits is within the drawing's tolerance, whether that's
   the size's own or the title block's, on a tool that's out by just the `tool-error` that I gave.
   This has no exception.
2. I lose no more of the tolerance than my tool's resolution forces, and the value that I'm told to
   aim for is within the limits. The one exception to losing no more is that pi is taken to 40
   places, so a reading that they can't show to be within a limit is left out.
3. Nothing is rounded on the way: where the definitions are exact, so is the arithmetic.
4. A gallon or a gauge that could mean two things is never chosen for me, and no row in capitals can
   hide a meaning of a doubtful name.
5. A temperature difference is never converted as though it were a temperature.
6. I never get an answer in units that measure something else.
7. A stock size is never said to fit when it's outside the drawing's tolerance.
8. A sum that I write with a dash gets the same reply as it does without, and a dash between two
   different units never gives me a range. A dash with a space on both sides or on neither never
   gives me one of two minus deviations, unless I put a slash between them.
9. One size that's written twice, in any two units, is never added to itself.
10. Each choice that I'm offered for a size is accepted, and means what it says.
11. A general tolerance never replaces or changes one that a size has of its own. Adding
    `block-unit` to a request that gets `ok` never changes the reply, if the block itself is
    accepted.
12. In an `ok`, the tool's error never changes `exact`, the stock size that's named or `stock-fits`,
    which are about the part. An error of zero changes nothing but its own line in any reply, and
    that line counts towards the size of a datagram, as any does.
13. An error other than zero never gets me figures for a quantity that's marked as a difference.

## Other rules

### Names and units

- A name matches as the tables spell it, or else in capitals. `mPa` isn't `MPa`.
- A spelling in capitals is known without its points and spaces, so `G.A.L.` needs the meanings of
  `gal`. It can list their places in any order and in any number of rows, but an empty cell doesn't
  list them. It can have more meanings besides.
- A name whose listed meanings all belong to other places or years is asked about. In the year that
  a meaning changed, both apply.
- A gauge number that only one of the possible gauges has doesn't settle which is meant.
- The supplied tables take a British "gauge" after 1884 for SWG, as aircraft drawings do.
- A gauge number can be a size or a limit, but not a deviation or a tool's step. So `16 SWG ± .004`
  is `unreadable` with or without a title block, since its tolerance shares the gauge.
- A number after `letter` is treated as one after `No.` is. Either is `unreadable` with a name that
  isn't in the tables, as in `#10 UNF`.
- The drawing's origin says nothing about the tool, whose names have their present-day meanings from
  any country. So a tool can be in `l` or `US gal`, but not in `gal` or `hp`. A tool or its error in
  `gauge` is asked about, though each choice is then refused.
- Single letters that spell a name are that name, so `m.m.²` is mm² and `K W` is kW. They stay apart
  if the name is just their product, as with `N m`, or if there's a `*` between them.
- Everything after a slash or `per` is below the line.
- A digit straight after a unit, as in `in2`, is a power only if it's from 2 to 9 and doesn't begin
  a number. So `5ft0"` and `5ft2 1/2in` are sums, but `5ft6"` is refused.
- `'` and `"` are feet and inches, and minutes and seconds are times, except in a quantity that also
  has degrees of angle, or in the title block's entry for `angles`. So `45 ± 30'` is in feet, and on
  a tool for angles it's `wrong_dimension`. A tool in minutes of angle is written `1 arcmin`.
- A mass is read as its weight when only that makes the dimensions agree. That holds on the drawing,
  as in `lb/sq in` or the sum `2 lbf 4 oz`, on the tool, and in `tool-error`. The reply says so,
  except for `tool-error`.

### Temperatures

- A size in just a temperature scale is asked about, unless it has a `kind` or is marked as a
  difference. A word for degrees beside the scale is part of its name, so `40 degrees Fahrenheit`
  and `40 F°` are both `40 °F`.
- `delta`, `diff` and `difference` mark a difference, as `rise` does.
- A degree in a compound unit is always a difference.
- A temperature can't have a percent tolerance.

### Numbers with no unit

- A bare number is refused, whatever the origin, unless it can share a unit or take the title
  block's. One end of a range can take any unit from the other, except after a dash.
- A bare deviation can be in feet or metres if it doesn't get them from the size. So
  `5000 +50 -20 ft` is read, but `5000 ft +50 -20 ft` isn't.
- In `1.250 +2 -1 thou`, only the size takes the block's unit, and both deviations are in thou.

### Sums, ranges and deviations

- A part of a sum is whole by its value, so `5.0 ft 3 in` is a sum. Parts that measure different
  things, as in `1 ft 3 oz`, are `wrong_dimension`.
- At the ends of a range with a dash or a slash, two names are the same unit only if the tables make
  them one, so `°C` isn't `K` and `lb` isn't `lbf`. A compound unit is the same as any unit of its
  size, so `lb/sq in` is `psi`. A range with a sum at either end needs `to`.
- The numbers of a range with a dash have to rise without the first one's sign. So `-20-40 °C` ends
  at +40, and `-40-20 °C`, which could end at -20, is refused.
- In what looks like two limits with a dash between them, a dash in the second joins a sum, and
  isn't a deviation's minus. That's when the second begins at least as high as the first
  (`12° - 13°-30'`), or both are sums that begin in one unit and the second doesn't begin with 0
  (`13°30' - 12°-30'`).
- A lone deviation, as in `.500 -.002 in`, is refused. So is `45°-30'+15'`, since its dash makes a
  sum.
- A minus deviation of zero counts as one of two minus deviations, so `.250-0-.003 in` is refused.

### Questions and their choices

- 1 counts as a power of two, so `3/1` is a fraction.
- A size with a doubtful slash is offered as a range only if it's the whole quantity, and as a
  fraction only if it isn't in a gauge. So `8/10 ± 1 psi` and `16/18 SWG` have one choice each, and
  `16/18 SWG max` has none. A deviation is offered both readings, though only the fraction can stand
  in its place.
- A doubtful slash or comma in a sum is asked about only if one of its readings makes a sum, and a
  comma is offered only those that do. So `8/10 cm 3 mm` is `unreadable`, and `1,500 ft 6 in` has
  one choice. A doubtful name there is offered all of its meanings.
- A comma that isn't in doubt is a decimal point, and stays in a choice, as in `0,998 to 1.002`. But
  the choices for a shortened second limit have points, so `1,495/.505 in` gets the same two as
  `1.495/.505 in`.
- A shortened second limit isn't asked about if it has no unit or is in a gauge, since neither
  choice could be used.
- The choices for a comma in `tool-error` stand for just the number, so its sign and its unit have
  to be kept.
- A choice settles only what was asked about. The request can still be refused for something else,
  such as its unit, its length, or a tool that's too coarse for `1.505 to 1.505`.

### Which refusal comes first

- The tool is checked first, and then its error, the origin, the kind, the title block and the
  quantity. In the error, the unit comes before the number. In the block, the first doubt or mistake
  is the one that's reported.
- Three things are refused before a slash is asked about. They are a size that can't lend its unit
  (`8/10 ft ± 1`), one that can't take its tolerance's and has no block (`8/10 ± 30 arcmin`), and,
  with a block, what may be a thread (`6/32-40`).
- A difference on a tool that's out is refused after any doubt or mistake in the quantity itself.

### The title block and marks

- An empty field or entry in the block is a mistake.
- A class can be in capitals or small letters, and its `±` can be `+/-`. Its amount can be a sum,
  but not a percentage.
- The N of `up to N` is a bare number. A sum is compared with it whole, so `5'-3"` is 63.
- `1.` is a decimal with no places, so only `decimals` or `up to` covers it.
- On a tool for lengths, `1.250 MIN` is a minimum if there's a `block-unit`, or a mark of a diameter
  or a radius. Otherwise it's minutes.
- A quantity can have only one mark of a diameter or a radius, which can also stand outside its
  brackets, `TYP` or `REF`. A dash between the mark and the size, as in `R-16`, is refused, and
  isn't a minus.
- In a quantity that has a power or a unit below the line, `rad` is always the radian.

### Figures and stock

- The nominal size of a range is its middle, and that of a maximum or a minimum is the limit itself.
- A value halfway between two readings goes to the even number of steps. Of two stock sizes that are
  equally near, the first listed is offered.
- The tool's error is added before anything is rounded. So one that isn't a whole number of steps
  can decide whether the tool is too coarse, and a reading can be below zero.
- Pi cancels exactly, so `5° ± 5°` has a low limit of 0 in radians too. It also cancels between a
  limit and the tool's error. Where it doesn't cancel, a `value` with over some 40 digits is wrong
  in its last ones, and a stock size that's as close as that to a limit is said not to fit.
- A `stock` that names no list is `bad_request`, even for a radius.
