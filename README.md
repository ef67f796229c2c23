# Units From Old Drawings

This program is for volunteers who restore an aircraft from old drawings, which are full of
fractional inches, wire gauges and forgotten units. It's a UDP server. A bench display sends it a
quantity as the drawing has it, and it replies with the size and its limits in the units on the
volunteer's tool, and with the nearest stock size.

It rounds the limits inward, so they're never looser than the drawing's. When a name such as `gal`
or `gauge` could mean two things, it asks which is meant.

## Converting a quantity

Build the server and start it, from the top of this project:

    stet build
    tmp/main --listen 127.0.0.1:7400 --tables tables

Then run this in another bash shell. It asks about 16 gauge sheet on a British drawing of 1938, for
a micrometer that reads in steps of 0.01 mm.

    exec 3<>/dev/udp/127.0.0.1/7400
    ask() { cat <<< "$1" >&3; timeout 2 dd bs=1232 count=1 status=none <&3; }
    ask 'convert
    quantity: 16 G ± .004 in
    origin: UK 1938
    tool: 0.01 mm
    stock: sheet'

The reply is:

    ok
    value: 1.63
    low: 1.53
    high: 1.72
    unit: mm
    exact: 1.6256
    stock: sheet
    stock-size: 16 SWG
    stock-value: 1.63
    stock-fits: yes
    read: G = Imperial Standard Wire Gauge
    read: in = inch of 25.4 mm

So aim for 1.63 mm, and accept any reading from 1.53 to 1.72. The 16 SWG sheet in stock is within
the tolerance. The `read` lines say what the drawing's names were taken to mean.

An American drawing could mean any of three gauges. So with `origin: US 1942`, the reply is a
question:

    refused
    reason: ambiguous
    message: it isn't certain what G means
    choice: AWG = American or Brown & Sharpe gauge
    choice: BWG = Birmingham or Stubs iron wire gauge
    choice: MSG = Manufacturers' Standard Gauge for sheet steel

To answer it, send the request again with a choice in place of the `G`, as in `16 AWG ± .004 in`.

## How far you can rely on it

The arithmetic is proved. Once a quantity has been read, the limits in the reply allow nothing that
it doesn't, and the value is within them. A name gets a meaning only if the origin rules out the
others that the tables list. What's been read as a difference is never converted as a temperature,
and a stock size that's said to fit does fit.

The reading is only tested. That covers what the numbers, dashes, slashes and marks in a quantity
are taken to mean, and how the tables are loaded. If a quantity is misread, its limits can be wrong.
[The last section](#whats-proved-and-whats-tested) has the full account.

**The files in tables/ are a starting set, written without the standards at hand.** Check them
against the museum's own references, and put the workshop's real stock in stock.csv.

## What to check against the drawing

The writing can't settle everything, so look out for each of these yourself.

- `3/4` and `7/8` are always fractions. For the range, write `3 to 4`.
- `13/8 in` is a fraction too, even if the drawing meant 1 3/8.
- A point is always a decimal point, even in a German `1.500 kg`.
- The point in `DIA.25` is a decimal point too. For 25, write `DIA. 25`.
- `1.24/.75 in` is .75 to 1.24, even if the drawing meant 1.24 to 1.75.
- `1.998/.002 in` is asked about, but it isn't offered 2.002 as its second limit. For that, write
  `1.998 to 2.002 in`.
- A thread such as `10-32 in` is taken for a range.
- `+20°-25°` is 20 to 25, even if the drawing meant -25 to +20.
- With `block-unit: in`, `5 to 5'-6"` starts at 5 in.
- A bare tolerance that takes the title block's unit does so even if that's feet or metres. With
  `block-unit: m`, `2 ± 5` allows 5 m either way.
- `10 DRILL` is always a number drill, and never one of 10 mm.
- With the supplied tables, `Stubs` is always BWG, and `SWG` is always the Imperial gauge, whatever
  the origin.
- `lb/ft` is a quotient, and not a torque. For a torque, write `lb ft`.
- `70 °F rise to 100 °F` is a difference throughout, and not two temperatures.
- A temperature below absolute zero isn't refused.
- The tables accept names that no request can use, such as `µin`, `Fuß` and `in H2O`. So try any
  name that you add to them.

## The protocol

A request is one datagram of UTF-8, and so is its reply. The first line is `convert`, or `ping` to
get just `ok`. Each later line is `name: value`. The server keeps nothing between requests, so if no
reply comes, send the request again.

A request has to have a `quantity` and a `tool`. Its other fields are optional.

| Field | What it gives |
|-|-|
| `quantity` | The quantity, as the drawing has it. |
| `tool` | The tool's smallest step, such as `0.02 mm`, `1/64 in` or `5 psi`. |
| `tool-error` | How much too high the tool reads, such as `+0.02 mm`. A minus means that it reads low. |
| `origin` | The drawing's place, year or both, as in `UK 1938`. |
| `kind` | Whether a quantity in degrees is a `temperature` or a `difference`. Any other quantity can be a `difference` too. |
| `stock` | The stock list to search. Without it, all are searched. |
| `block-unit` | The unit of length in the drawing's title block, such as `in`. |
| `block-tolerance` | The title block's general tolerances, such as `fractions ±1/64; .XX ±.01`. |
| `id` | Any text, which the reply repeats. |

A reply begins with `ok` or `refused`. An `ok` can have these fields.

| Field | What it gives |
|-|-|
| `value` | The tool's reading that's nearest the nominal size and within the limits. It's a decimal or a fraction, as the step was. |
| `low`, `high` | The lowest and highest readings within the tolerance. Each is there only if the drawing has that limit. |
| `unit` | The tool's unit. |
| `exact` | The nominal size before rounding, unless pi makes that irrational. |
| `stock`, `stock-size`, `stock-value` | The stock size's list, its name, and its nearest reading on the tool. They're left out for a radius, or if no stock has the tool's dimension. |
| `stock-fits` | Whether the stock size is within the drawing's limits, as `yes` or `no`. It's left out if there are none. |
| `general` | The entry of `block-tolerance` that gave the limits, as it was written. |
| `tool-error` | The request's field, as it was written. The readings already allow for it. |
| `read` | What a name on the drawing was taken to mean. There's one for each, and a display should show them. |

A `refused` has a `reason`, a `message` for a person, and sometimes `choice` lines that say what
could be written instead. The reasons are `bad_request`, `unreadable`, `too_large`, `unknown_unit`,
`unknown_gauge`, `ambiguous`, `wrong_dimension`, `wrong_kind` and `too_coarse`, which means that no
reading of the tool is within the tolerance.

A datagram can have 1,232 bytes and a value 200, and a unit's powers can add up to 16. A unit can
have pi at most twice above the line or below it, as `rad^2` does. A longer datagram, or one that
isn't a request, gets no reply. A sender outside the loopback, private and link-local networks gets
at most three times the bytes that it sent, so it should pad its request with blank lines.

## Quantities

A quantity can be written in any of these forms.

| Form | Examples |
|-|-|
| Numbers | `.375 in`, `12,5 mm`, `1 3/8 in`, `1-3/8"`, `1⅜ in` |
| Sums | `5'-3 1/2"`, `2 lb 4 oz`, `2 lb-4 oz`, `12°30'`, `12°-30'` |
| Compound units | `90 LB./SQ.IN.`, `10 kg/cm²`, `25 ft-lb`, `.5 lb/hp hr`, `12 gal per hr` |
| Gauges | `16 S.W.G.`, `3/0 AWG`, `No. 30 drill`, `F drill` |
| Tolerances | `1.250 ± .005 in`, `25 mm +0,1 -0`, `90 psi +/- 5%`, `.010 in max`, `20 SWG min` |
| Limits | `.495/.505 in`, `20-25 lb ft`, `-40 to 70 °C` |
| Differences | `40 °F rise`, `40 °F drop`, `Δ40 °F` |
| Marks | `Ø25 mm`, `.06 in R max`, `1/4" DIA. TYP`, `1.250 in REF`, `(1.250 in)` |

A number after `#` or `No.` can only be a gauge or drill number. With any other unit, as in the
screw `#10-3/4"`, it's `unreadable` in a quantity, and a mistake in any other field or in the
tables. `#10` by itself is asked about.

### Numbers with no unit

A number that's written with no unit is called bare.

A size with no unit takes its tolerance's, unless that's thou, microns, or minutes or seconds of
angle. So with no title block, `1.250 ± 2 thou` and `45 ± 30 arcmin` are `unreadable`.

A tolerance or a deviation with no unit takes its size's, unless that's a length of a foot or more.
So `5' ± 1/16` and `2 m ± 5` are `unreadable`, with or without a title block, and the message asks
for the unit. A zero needs none, as in `5' +1/8" -0`.

### Sums, ranges and deviations

Amounts that stand side by side make a sum only if all of these hold:

- Each part but the last is a whole number.
- Each later part's unit is smaller than the one before, and goes into it a whole number of times.
- Each later part is less than one of the unit before it.

Anything else may be one size that's given twice, so it's `unreadable`, with or without a dash, and
the message says to give the size once. That covers `1/4" 6.35 mm`, `2 bar 200 kPa`, `1.5 ft 3 in`
and `1'-12"`. In the title block it's `bad_request`. A size in the tables is never a sum.

A dash has a space on both sides or on neither. It joins feet and inches, pounds and ounces, and
degrees, minutes and seconds of angle into one sum, however they're spelled. Such a sum can be the
size, follow `±`, or be either end of `to`. After a deviation's own `+` or `-`, a dash joins only
feet and inches, so `45° +0°-30'` has two deviations.

A dash makes a range only if the numbers rise, and both ends have the same unit, however it's
spelled, or only the second has one. Any other two amounts with just a dash between them, such as
`.500 in - 2 thou` or `5'-6`, are `unreadable`. So are two decimals in different units with a slash
between them, such as `.75 in/1.0 ft`.

Two minus deviations need a slash between them, as in `.250-.001/-.003 in`, or else a space before
each minus and none after it, as in `.250 -.001 -.003 in`. Any others, such as `.250-.001-.003 in`
and `20-25-30 psi`, are `unreadable`. A pair that has a plus needs neither.

### Numbers that are asked about

Two whole numbers with a slash and no whole part are a fraction only if the top is 1, or the top is
odd and the bottom is a power of two. Any other is `ambiguous`, with a choice for each reading:
`12/10 mm` offers `12 to 10` and `1 2/10`. A size is offered only what can stand in its place. A
zero below the line is `unreadable`, except in a gauge number. A tool's step and the tables can have
any fraction.

A drawing may leave the whole part off its second limit. So two limits with a slash between them are
`ambiguous` if the first is 1 or more, the second begins with its decimal point, and as written they
differ by 0.5 or more. `1.495/.505 in` offers `1.495 to 1.505` and then `1.495 to 0.505`, either of
which can be sent with the unit after it. Other limits are read as they're written, such as
`1.002/.998 in`, `1.495/0.505 in` and any range with `to`.

A comma that could mark thousands is `ambiguous`. In two limits with a slash, unless the second is
shortened, the choices are two whole ranges: `1,500/2,000 rpm` offers `1500 to 2000` and then
`1.500 to 2.000`.

### Marks

Marks can be in capitals or small letters, and work with or without a title block.

- `Ø`, `⌀` and `DIA` mark a diameter, and `R` and `RAD` a radius. One can stand before the size,
  after it, or after its tolerance. It changes no figure, but a radius is offered no stock. These
  are marks only on a tool for lengths, and `R drill` is still a drill.
- `TYP` at the end changes nothing.
- `REF` at the end, or brackets round the whole quantity, marks a size that's only for reference. No
  general tolerance covers it.

## The title block

`block-unit` is read by the origin, as any name is. A number that has no unit and can't share one
takes it, as in `1.250`, `.495/.505`, `1.250 ± 2 thou` and `5'-3 1/2" ± 1/16`. These are still
`unreadable`:

- A bare part of a sum, as in `5' 6`.
- A bare tolerance on a size in just feet, metres or the like, as in `5' ± 1/16`.
- Two bare numbers with a dash, unless both are decimals. `1/4-28` and `10-32` are threads.
- A bare deviation that could as well be in the other one's unit, as in `1.250 in +2 -1 thou`.

`block-tolerance` has entries with `;` between them. Each is a class, `±` and an amount. A bare
amount is in the block's unit. For `angles`, `'` and `"` are minutes and seconds.

| Class | Covers |
|-|-|
| `fractions` | Whole numbers, fractions and mixed numbers. |
| `.X`, `.XX` and so on | Decimals with just that many places as written, so `.25` isn't `.250`. |
| `decimals` | Any other decimal. |
| `up to N` | Sizes of N or less, ignoring their sign, that no earlier entry covers. |
| `angles` | Any angle. |

All but `angles` cover only sizes in the block's unit, whether that's written or not. A sum counts
as written like its last part. An entry serves only a size with no tolerance, limits, maximum or
minimum of its own, and never a gauge number. The reply is then as if the entry's tolerance followed
the size. A size that nothing covers gets no limits.

A doubtful name or number in the block is asked about. Any other mistake in it is `bad_request`,
whatever the quantity. That includes tolerances without `block-unit`, a wrong dimension, a class
that's given twice, `up to` sizes that don't rise, and `up to` beside another class of length.

## A tool that reads high or low

`tool-error` is what the tool shows, less the true size. If a micrometer shows 25.02 on a 25 mm
block, its error is `+0.02`, and if it shows 24.97, that's `-0.03`. No sign is a plus. A label that
gives a *correction*, to be added to each reading, has the opposite sign.

`value`, `low`, `high` and `stock-value` are then what this tool will show, so work to them as they
stand. They're higher on a tool that reads high. `exact`, the stock size that's named and
`stock-fits` are about the part, and don't change. For `1.250 ± .005 in` on `0.01 mm`:

| `tool-error` | `low` | `value` | `high` | `exact` |
|-|-|-|-|-|
| none, or `0` | 31.63 | 31.75 | 31.87 | 31.75 |
| `+0.02 mm` | 31.65 | 31.77 | 31.89 | 31.75 |
| `-0.03` | 31.60 | 31.72 | 31.84 | 31.75 |

The error is one number, written as a tool's step is, though it can be zero. A bare number is in the
tool's unit, and it can have any other unit that measures what the tool does. Its names are read as
the tool's are, whatever the origin and the title block say.

A doubtful name or comma in it is asked about. Any other mistake is `bad_request`, including an
empty field, a wrong dimension, a percentage, a gauge number, a sum and a tolerance.

A fixed error cancels between two readings, but some tools show a difference directly, and a request
can't say which it has. So unless the error is zero, a quantity with `rise`, `drop`, `Δ` or
`kind: difference` is `wrong_kind`, in any unit. That comes before `too_coarse`. If you're taking
two readings, leave the error out. A rate with no such mark, as in `10 °F/min`, gets the error as
usual.

## Tables

The server reads four CSV files when it starts, and exits with 2 if it finds a mistake in them. A
cell that replies quote can't have a line break or another control character.

- **units.csv** defines each unit by the rows above it, or as `[length]`, `[mass]`, `[time]`,
  `[temperature]`, `[angle]`, `[current]`, `[pi]` or `[gauge]`. `also` has other spellings, with `|`
  between them. `zero` is how far a temperature scale's zero is above absolute zero, in its own
  degrees, and every scale needs one. The program relies on the names `arcmin`, `arcsec` and `gn`,
  which is standard gravity. It finds the other units that a dash joins by the names `ft`, `in`,
  `lb`, `oz`, `deg`, `min` and `sec`, and the others that a bare size can't borrow by `thou`,
  `mil`, `um` and `micron`. A foot is `ft`, or else 0.3048 `m`. In tables with neither, a bare
  tolerance can't take any length from its size.
- **names.csv** has a row for each meaning of a name that depends on the origin, with the places and
  years in which it applied. An empty cell means all of them. Each place is one word of letters,
  and they have spaces between them. A spelling in either file that's the capitals of a name here
  must have all of that name's meanings, with their places and years. So a row for `GAL` isn't
  enough without both of those that `gal` has. The server then exits with 2, and names both
  spellings.
- **gauges.csv** has the size of each number in each gauge.
- **stock.csv** has the sizes in each stock list.

## What's proved, and what's tested

The proofs cover the arithmetic, and not the reading. They start from what the program took the
request and the tables to say, and end at the text of the reply's fields. So if a quantity is
misread, its limits can be wrong. src/drawing.stet defines what a quantity means once it's read, and
the main claims are on `Question.answer` and `Question.under` in src/answer.stet.

These are proved for every `ok`:

- **Limits.** `low` and `high` are readings of the tool. They allow nothing that the drawing
  doesn't, and leave out no reading that it allows. That covers sums, ranges, deviations, percents,
  maxima, minima, gauges, compound units, weights and temperatures.
- **Value.** `value` is the reading within those limits that's nearest the nominal size. `exact` is
  the nominal size itself. Numerals are read and written without rounding.
- **The tool's error.** These rules hold on a tool that's out by just the `tool-error`. The error
  never changes `exact`, `stock`, `stock-size` or `stock-fits`, and it's never converted as a
  temperature. The reply has a `tool-error` line just when there's an error, even of zero. A
  quantity that's marked as a difference gets figures only if the error is zero.
- **General tolerances.** They change nothing for a size that has its own tolerance, limits, maximum
  or minimum, or that's for reference. A `general` line names an entry of the block, and these rules
  then hold with that entry's tolerance. Which entry covers a size, if any, is only tested.
- **Names.** A name is given a meaning only if the origin rules out all of its other listed ones.
- **Temperatures.** Degrees are converted as a temperature only with `kind: temperature`, and never
  in a deviation, a rise or a drop. Any other size in just a temperature scale, such as `40 °F`,
  gets no answer without a `kind`. Spotting such a size is only tested.
- **Dimensions.** Each unit in the quantity measures what the tool does, as written or with masses
  as weights.
- **Stock.** With `stock-fits: yes`, the named size is within the drawing's limits, and no size that
  fits is nearer. With `no`, nothing that was searched fits, and the named size is the nearest.
  `stock-value` is its nearest reading, which can be a step outside `low` or `high` even if it fits.
  A radius is offered no stock.

Where pi doesn't cancel, as from degrees to radians, it's taken to 40 places and there's no `exact`.
The limits are still never looser, and a `yes` still means that the size fits. But "nearest" goes by
those 40 places, and a reading that they can't show to be within the limits is left out. With pi,
it isn't proved that the search finds every stock size that fits.

These are proved too:

- Once a quantity is in the tool's units, it's refused only if the tool has no reading within its
  limits, it's a difference and the tool has an error, the stock list doesn't exist, or the answer
  is too large to send.
- No reply is over 1,232 bytes, or over three times the request unless its sender counts as local.

One thing is checked on every call, which is that reducing a fraction to its lowest terms leaves no
remainder.

These are only tested:

- Reading the request, its notation and its tool, including the words that mark a difference, that
  `degrees Fahrenheit` is just a scale, and that all the spellings of a unit are read alike.
- Which senders count as local, and that the slowest requests known take only milliseconds.
- Loading the tables: that a unit, a gauge number or a stock size gets the size that its row says,
  and finding a name's listed meanings, a gauge's number and standard gravity. Of the tables'
  contents, only samples are tested. Every name in names.csv is tried with 63 origins.
- That tables are refused if a spelling in capitals would hide a meaning.
- That a well-written quantity converts at all, and the reason that's given when one doesn't.
- The 40 places of pi, against Machin's formula.
- That a stock size fits when it's exactly on a limit with pi in it.
- How ties are broken, whether a number is shown as a decimal or a fraction, the `unit` and `read`
  lines, and putting the fields in a datagram.
- What dashes and slashes mean, on generated quantities: a sum gets the same reply with a dash as
  without, two different units give no range, a dash with no slash gives no pair of minus
  deviations, a shortened second limit is asked about, and each choice for a size with a doubtful
  slash, or for a comma beside a slash, is accepted and means what it says.
- Which question is asked first, when a quantity has more than one doubt.
- Which amounts make a sum, and that one size that's written in two units is never added to itself.
- Which units a bare size takes from its tolerance, or a bare tolerance from its size, and which
  numbers take the title block's.
- That a number after `#` or `No.` is refused with every unit but a gauge.
- Reading the title block and the marks, and that `block-unit` changes no `ok`.
- Reading `tool-error`, including its sign and its unit, and that an error of zero adds only its own
  line.

Replies are also compared with a separate model, src/model.tests, from datagram to datagram, apart
from their `unit`, `read` and `message` lines. It generates every kind of quantity that's named
under "Limits" above, with and without pi, on tools with decimal or fractional steps, and with
generated stock, title blocks, marks and tool errors.
