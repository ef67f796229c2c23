# Notes

## Open questions about the spec

- **Is a bare `40 °F` a temperature or a difference?** A drawing writes both the same way, so the
  server asks, and the request has to say which.
- **What if no reading of the tool lies within the tolerance?** The request is refused, since any
  answer would be looser than the drawing.
- **Is the nearest stock size wanted even when it's out of tolerance and another is within it?** The
  one within tolerance is offered. If there's none, the nearest is, marked as not fitting.
- **Who supplies the tables?** Whoever starts the server, as a folder of CSV files.

## Rules that must always hold

1. A part that I make within the converted limits is within the drawing's tolerance.
2. I lose no more of the tolerance than my tool's resolution forces, and the value that I'm told to
   aim for is within the limits.
3. Nothing is rounded on the way: where the definitions are exact, so is the arithmetic.
4. A gallon or a gauge that could mean two things is never chosen for me.
5. A temperature difference is never converted as though it were a temperature.
6. I never get an answer in units that measure something else.
7. A stock size is never said to fit when it's outside the drawing's tolerance.
