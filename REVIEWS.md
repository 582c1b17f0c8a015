# Reviews

## 2027-01-09, after "Wipe down"

No bug was found.

### What was tried

- 120 random games of 400 commands each, with twirling, pinching and changes of heat in between.
  The figures always added up, each sale paid what the card had said, no cloud went without a
  question, and nothing could be caught after a wipe.
- A wipe at every moment of a jar's trip, and then a second press of that jar. It always poured 3 g.
- Clouds wound for 400 seconds at five heats, with a still, a gentle and a hasty hand, up to 42 g.
  The vendor for 15 minutes at six heats, and on the page for 70 minutes, up to 1548 g poured.
- In Chromium: double clicks, Caps Lock, the right button, letting go over a dialog or the controls,
  keys with the focus on the slider or a disabled button, and losing the GPU during a question.
- 45 window sizes, with and without touch. No control was off the edge or under another.

It was all on a software GPU, with no real phone or screen reader.

### For the owner to decide

README.md allows each of these, so none is counted as a bug.

1. **Should a wipe ask first?** The ticket says "at once", and that the clock runs on. With 0.4 g or
   more on the visitor's stick it asks, by README's rule 7, and the clock stops. So the ticket's own
   spoiled cloud of 2.2 g takes two presses to wipe.
2. **Should the stick twirl while the clock is stopped?** Start afresh, hold the mouse down in the
   bowl for four seconds, and press 1 and W without letting go. Wait 40 seconds, and press Escape.
   The cloud grew from 0.6 to 3.8 g, the clock went from 28 to 27 seconds, and the sale earned the
   coin for time. The help does the same. So does selling the vendor's work: start afresh, press V,
   and press S after eight seconds, for 4 coins with the clock still at 30.
3. **Should a second finger work "Wipe down" and "Serve"?** At 390 by 800, twirl with one finger and
   tap either with another. Nothing happens, though the colors and the heat answer such a tap.
4. **Should the bowl be clear in more windows?** At 480 by 320 the controls make two rows, and they
   and the advice hide the front half of the bowl. At 500 by 500, 568 by 260, 1280 by 400 and, with
   touch, 640 by 700, the figures, the card or the advice reach over the bowl's opening.
5. **Should a jar on its way home take a press?** For half a second after it has poured, a press is
   dropped with no sign, so someone who wants two scoops may get one. After a wipe it does take one.
