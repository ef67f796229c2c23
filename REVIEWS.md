# Reviews

## 2027-01-09, at 8bbc602

I sent the built server some 250 quantities and tool errors by hand: sums, dashes, slashes, marks,
title blocks, gauges, angles and temperatures. About a million random quantities, of which some
13,000 converted, all got a reply, and none broke rules 13 to 15 of NOTES.md. I also tried the
longest values, datagrams at and over the limit, bad UTF-8, 16 callers at once, and tables with a
byte order mark, CRLF, missing columns, a cut end and 20,000 stock sizes. I didn't try a sender
outside the loopback network. I found no fault in the arithmetic, the rounding or `tool-error`.

### Bugs

1. **A size that's given twice, in two systems of units, is doubled.** A drawing with dual
   dimensions has the second beside or under the first.

   | `quantity` | `tool` | The right size | The `ok` that came |
   |-|-|-|-|
   | `1/4" 6.35 mm` | `0.01 mm` | 6.35 | value 12.70, with 1/2 in bar as its stock |
   | `2 bar 29 psi max` | `1 psi` | at most 29 | high 58 |
   | `18 ft-lb 24.4 Nm ± 5%` | `1 Nm` | 24 or 25 | low 47, high 51 |

   Each should be refused or asked about, since no drawing adds millimetres to inches, and these
   limits break rule 1 with no warning. `6.35 mm 1/4"`, `1/4" (6.35 mm)` and `1/4"-6.35 mm` are
   refused already. NOTES.md asks only that each part of a sum has a smaller unit, and a test of
   speed in test/run.stet expects `ok` for a sum that mixes systems.

2. **The tables accept a name that no request can use.** Add these rows to units.csv:

       µin,0.001 thou,,,microinch
       Fuß,313.85 mm,,,Prussian foot
       in H2O,25.4 mm water,,,inch of water

   The names should work, or the server should exit with 2, as README.md says that it does for a
   mistake. README.md puts no limit on a name's characters. The server starts, and then:

   - `32 µin` on `0.01 mm` is `unknown_unit`, "uin isn't in the tables".
   - `2 Fuß` on `0.01 mm` is `unreadable`, and `5 in H2O` on `1 Pa` is `unknown_unit`.
   - If names.csv gives `Fuss` the meaning `Fuß` and one other, `2 Fuss` offers the choice `Fuß`,
     which is then refused. That breaks rule 10.

### For the owner to decide

Each of these follows the tables or a rule in README.md or NOTES.md, and could spoil a part.

- **Two gauge names are chosen without asking.** With `origin: US 1942`, `16 Stubs` is 0.065 in, and
  `16 SWG` is 0.064 in. From memory, Stubs *steel* wire No. 16 is 0.175 in, and in the US, SWG can be
  the Steel Wire Gauge, 0.0625 in. Only the `read` line shows the choice. Check both against the
  museum's references, since the spec says that a doubtful gauge is never silently chosen.
- **A bare tolerance takes its size's unit, even with a title block.** With `block-unit: in`,
  `5' ± 1/16` allows 59.25 to 60.75 in, which is twelve times what `5'-0" ± 1/16` allows. The other
  way round, `1.250 ± .05 mm` is 1.25 mm. Rule 13 forces both. Should they be asked about?
- **A shortened limit that crosses a whole number isn't offered.** `1.998/.002 in` most likely ends
  at 2.002, but the choices end at 1.002 and 0.002. The first choice then allows 1.002 to 1.998.
- **`27/32 tons/sq in` is a fraction,** 1,890 psi with `origin: UK 1938`, though `28/32` is asked
  about. On a strength or a pressure, such a pair is more likely a range. So is `7/8 psi`.
- **The other gaps that README.md lists all get a plain `ok`.** `10-32 in` and `1/4-20 in` are
  ranges, `1.24/.75 in` is 0.75 to 1.24, `1.500 kg` with `origin: DE 1938` is 1.5 kg, and
  `DIA.25 mm` is 0.25 mm. Should a reply say when it has made such a guess?
- **`stock-value` can be outside the limits of a size that fits.** `.064 in max` on `0.01 mm` has
  high 1.62, `stock-value: 1.63` and `stock-fits: yes`. README.md says to work to both figures.

## 2027-01-09, at 33a359d

A second look, where the review above didn't go. Its two bugs haven't been mended yet.

I sent the built server 150,000 lengths that were built from known limits, with marks and a title
block. The 142,000 that converted had the right limits, except for 47 where I'd written a falling
range that's also a mixed number, such as `32-1/2`. I tried every name in the tables with six
origins, in capitals, with points, and in each form of tolerance, and no two ways of writing a size
got different figures. I sent back some 1,100 choices, and those for a well-formed length or a name
were all accepted. By hand, I tried some 200 quantities and other callouts that look like sizes.

I also tried IPv6, an empty datagram, callers that leave before their reply, a burst of 20,000
requests, a second server on the port, a restart, and tables that were added to, linked, or deleted
while in use. The server did nothing wrong there, though a link to a file outside the tables' folder
makes it exit with 2. I didn't try a sender outside the loopback network either.

### Bugs

1. **`tool-error` is added to a rise or a drop, which loosens its limits.** A rise or a drop is one
   reading less another, so the fixed error of a thermometer or a pressure gauge cancels.

   | `quantity` | `tool` | `tool-error` | The right limits | The `ok` that came |
   |-|-|-|-|-|
   | `2 psi drop max` | `0.5 psi` | `+5` | high 2.0 | high 7.0 |
   | `2 psi drop max` | `0.5 psi` | `-5` | high 2.0 | high -3.0 |
   | `40 °F rise max` | `0.5 °C` | `+2` | high 22.0 | high 24.0, which is 43.2 °F |
   | `36 ± 2 °F`, with `kind: difference` | `0.5 °C` | `+2` | 19.0 to 21.0 | 21.0 to 23.0 |

   README.md says to work to the figures as they stand, so a leak of 7 psi passes a test that allows
   2. That breaks rule 1, on the very tools that the ticket names. Today's answer suits only a tool
   that shows a difference directly, and a request can't say that it has one. The ticket doesn't
   mention differences, and a test in src/tool_error.tests expects the error to be added to
   `18 °F rise`. So the owner may prefer a question or a refusal to the limits above.

2. **Bug 1 of the review above also happens within one system of units.** So it isn't enough to
   refuse a sum that mixes systems. Each of these gives one size twice, and should be refused or
   asked about.

   | `quantity` | `tool` | The right size | The `ok` that came |
   |-|-|-|-|
   | `2 bar 200 kPa max` | `0.1 bar` | at most 2.0 | high 4.0 |
   | `1/4 in 250 thou` | `0.01 mm` | 6.35 | value 12.70 |
   | `3 ft 36 in` | `0.01 mm` | 914.40 | value 1828.80 |

3. **`#` or `No.` is dropped before a length, so a screw's number is read as inches.** `#10-3/4"` is
   a No. 10 screw that's 3/4 in long. On `0.01 mm`, it gets `ok` with value 273.05, which is
   10 3/4 in. `No. 6 3/8 in` gets 161.92. Each should be refused, since a number after `No.` isn't a
   count of inches, and no `read` line shows that the mark was ignored. `#10` by itself is asked
   about, and `No. 10 - 3/4"` is refused. A row `screw,#10-3/4 in` in stock.csv is loaded as
   273.05 mm too.

### For the owner to decide

Each of these follows a rule in README.md or NOTES.md, and gets a plain `ok`.

- **A row for a name in capitals hides the name's other meanings.** Add the true row
  `GAL,US gal,US,,` to names.csv. `10 GAL` with no origin was asked about, and is now 37.9 l. With
  `origin: UK 1938` it was 45.5 l, and now `US gal` is its only choice. `GA,MSG,US,,` likewise
  settles `16 GA`. Drawings are lettered in capitals, so someone may well add such a row, and the
  spec says that a doubtful gallon or gauge is never silently chosen. Should the tables refuse it?
- **A whole number before `drill` is always a number drill.** With `block-unit: mm`, `10 DRILL` is
  4.91 mm, and with `block-unit: in`, `1 DRILL` is 0.228 in. The drawing may mean 10 mm or 1 in.
  Rule 13 forces both.
- **A plus and a minus with no size are a range, if the numbers rise.** `+20°-25°`, as for the travel
  of an elevator, is 20 to 25, and not -25 to +20. `+40-55 °C` is 40 to 55, and `+.002-.005 in` is
  .002 to .005. `+25°-20°` and `+20° -25°` are refused. Should a first `+` always be refused there?
- **`rise` or `drop` anywhere makes the whole quantity a difference.** `70 °F rise to 100 °F` most
  likely gives two temperatures, 21 and 38 °C. On `1 °C` it's 39 to 55, with no question about its
  kind, and `kind: temperature` is refused.
- **A mixed number that has lost its space is a fraction.** `13/8 in` is 1.625 and `11/2 in` is 5.5,
  where a drawing far more likely has 1 3/8 and 1 1/2. Should a top that's larger than its bottom
  be asked about?
- **A bare end of a range takes the block's unit when the other end is a sum.** With
  `block-unit: in`, `5 to 5'-6"` starts at 5 in, though `5 to 6'` starts at 5 ft.
- **A torque with a slash is converted as a quotient.** Wrenches and drawings often have `lb/ft` and
  `kg/m` for torque. `25 lb/ft` on `0.1 kg/m` is 37.2, where the torque is 3.5 kg m.
