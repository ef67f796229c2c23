# Reviews

## 2027-01-09, at 8bbc602

I sent the built server some 250 quantities and tool errors by hand: sums, dashes, slashes, marks,
title blocks, gauges, angles and temperatures. About a million random quantities, of which some
13,000 converted, all got a reply, and none broke rules 13 to 15 of NOTES.md. I also tried the
longest values, datagrams at and over the limit, bad UTF-8, 16 callers at once, and tables with a
byte order mark, CRLF, missing columns, a cut end and 20,000 stock sizes. I didn't try a sender
outside the loopback network. I found no fault in the arithmetic, the rounding or `tool-error`.

### Bugs

1. **A size that's given twice, in two systems of units, is doubled.** A drawing with dual
   dimensions has the second beside or under the first.

   | `quantity` | `tool` | The right size | The `ok` that came |
   |-|-|-|-|
   | `1/4" 6.35 mm` | `0.01 mm` | 6.35 | value 12.70, with 1/2 in bar as its stock |
   | `2 bar 29 psi max` | `1 psi` | at most 29 | high 58 |
   | `18 ft-lb 24.4 Nm ± 5%` | `1 Nm` | 24 or 25 | low 47, high 51 |

   Each should be refused or asked about, since no drawing adds millimetres to inches, and these
   limits break rule 1 with no warning. `6.35 mm 1/4"`, `1/4" (6.35 mm)` and `1/4"-6.35 mm` are
   refused already. NOTES.md asks only that each part of a sum has a smaller unit, and a test of
   speed in test/run.stet expects `ok` for a sum that mixes systems.

2. **The tables accept a name that no request can use.** Add these rows to units.csv:

       µin,0.001 thou,,,microinch
       Fuß,313.85 mm,,,Prussian foot
       in H2O,25.4 mm water,,,inch of water

   The names should work, or the server should exit with 2, as README.md says that it does for a
   mistake. README.md puts no limit on a name's characters. The server starts, and then:

   - `32 µin` on `0.01 mm` is `unknown_unit`, "uin isn't in the tables".
   - `2 Fuß` on `0.01 mm` is `unreadable`, and `5 in H2O` on `1 Pa` is `unknown_unit`.
   - If names.csv gives `Fuss` the meaning `Fuß` and one other, `2 Fuss` offers the choice `Fuß`,
     which is then refused. That breaks rule 10.

### For the owner to decide

Each of these follows the tables or a rule in README.md or NOTES.md, and could spoil a part.

- **Two gauge names are chosen without asking.** With `origin: US 1942`, `16 Stubs` is 0.065 in, and
  `16 SWG` is 0.064 in. From memory, Stubs *steel* wire No. 16 is 0.175 in, and in the US, SWG can be
  the Steel Wire Gauge, 0.0625 in. Only the `read` line shows the choice. Check both against the
  museum's references, since the spec says that a doubtful gauge is never silently chosen.
- **A bare tolerance takes its size's unit, even with a title block.** With `block-unit: in`,
  `5' ± 1/16` allows 59.25 to 60.75 in, which is twelve times what `5'-0" ± 1/16` allows. The other
  way round, `1.250 ± .05 mm` is 1.25 mm. Rule 13 forces both. Should they be asked about?
- **A shortened limit that crosses a whole number isn't offered.** `1.998/.002 in` most likely ends
  at 2.002, but the choices end at 1.002 and 0.002. The first choice then allows 1.002 to 1.998.
- **`27/32 tons/sq in` is a fraction,** 1,890 psi with `origin: UK 1938`, though `28/32` is asked
  about. On a strength or a pressure, such a pair is more likely a range. So is `7/8 psi`.
- **The other gaps that README.md lists all get a plain `ok`.** `10-32 in` and `1/4-20 in` are
  ranges, `1.24/.75 in` is 0.75 to 1.24, `1.500 kg` with `origin: DE 1938` is 1.5 kg, and
  `DIA.25 mm` is 0.25 mm. Should a reply say when it has made such a guess?
- **`stock-value` can be outside the limits of a size that fits.** `.064 in max` on `0.01 mm` has
  high 1.62, `stock-value: 1.63` and `stock-fits: yes`. README.md says to work to both figures.
