# Reviews

## 2027-01-09, after "Wipe down"

No bug was found.

### What was tried

- 120 random games of 400 commands each, with twirling, pinching and changes of heat in between.
  The figures always added up, each sale paid what the card had said, no cloud went without a
  question, and nothing could be caught after a wipe.
- A wipe at every moment of a jar's trip, and then a second press of that jar. It always poured 3 g.
- Clouds wound for 400 seconds at five heats, with a still, a gentle and a hasty hand, up to 42 g.
  The vendor for 15 minutes at six heats, and on the page for 70 minutes, up to 1548 g poured.
- In Chromium: double clicks, Caps Lock, the right button, letting go over a dialog or the controls,
  keys with the focus on the slider or a disabled button, and losing the GPU during a question.
- 45 window sizes, with and without touch. No control was off the edge or under another.

It was all on a software GPU, with no real phone or screen reader.

### For the owner to decide

README.md allows each of these, so none is counted as a bug.

1. **Should a wipe ask first?** The ticket says "at once", and that the clock runs on. With 0.4 g or
   more on the visitor's stick it asks, by README's rule 7, and the clock stops. So the ticket's own
   spoiled cloud of 2.2 g takes two presses to wipe.
2. **Should the stick twirl while the clock is stopped?** Start afresh, hold the mouse down in the
   bowl for four seconds, and press 1 and W without letting go. Wait 40 seconds, and press Escape.
   The cloud grew from 0.6 to 3.8 g, the clock went from 28 to 27 seconds, and the sale earned the
   coin for time. The help does the same. So does selling the vendor's work: start afresh, press V,
   and press S after eight seconds, for 4 coins with the clock still at 30.
3. **Should a second finger work "Wipe down" and "Serve"?** At 390 by 800, twirl with one finger and
   tap either with another. Nothing happens, though the colors and the heat answer such a tap.
4. **Should the bowl be clear in more windows?** At 480 by 320 the controls make two rows, and they
   and the advice hide the front half of the bowl. At 500 by 500, 568 by 260, 1280 by 400 and, with
   touch, 640 by 700, the figures, the card or the advice reach over the bowl's opening.
5. **Should a jar on its way home take a press?** For half a second after it has poured, a press is
   dropped with no sign, so someone who wants two scoops may get one. After a wipe it does take one.

## 2027-01-09, a second look

Three bugs were found. The five questions above are still open.

### Bugs, worst first

1. **Lifting a finger from the bowl can say "Go ahead", and lose the cloud.** It takes a touch
   screen and a keyboard. At 1280 by 760, start afresh, and hold a finger still at (782, 419), which
   is among the threads. After six seconds press W, and two seconds later lift the finger.
   - *Right:* the question stays up, and the cloud is kept. The visitor pressed nothing after it
     appeared, and by rule 7 a cloud only goes if they say yes.
   - *Seen:* the question closed, and Cloud went from 1.591 g to 0.000 g. It's the same at 390 by
     800 with the finger at (297, 439). With 0.8 g on the stick, a touch of a quarter of a second
     did it too, and with V it gave the cloud to the vendor. A mouse doesn't do it, nor does a finger
     that has moved 40 pixels. A page test shows it, with `finger_down`, `press("w")` and `finger_up`.
2. **One click on a color pours two scoops while Space is twirling.** Start afresh, focus the
   picture, and hold Space, so that it repeats. Click "Pour lemon" once with the mouse, and let Space
   go three seconds later.
   - *Right:* one scoop, so Poured reads 6.000 g, as it does when the click is on a jar.
   - *Seen:* the stick stopped twirling at the click, with Space still down. Letting go poured
     lemon again, and Poured read 9.000 g.
3. **Layers can be far more mixed than rule 5 allows.** With the second order showing, wipe down.
   Pour lemon, and mint two seconds later. Circle the head gently at 45 cm, against the wind, once in
   16 seconds, until 25 seconds after the first pour.
   - *Right:* README.md says that 3 to 10 pairs in 100 are the wrong way up. The owner was given
     that figure when asked whether layers must be in strict order, so it may be the figure that's
     wrong.
   - *Seen:* 15 in 100, counted in the game without its page. It's 32 if the twirling begins five
     seconds after the first pour. On the page, that cloud weighed 4.652 g and had no tick for
     Pattern, though it was poured as the help says.

### What was tried

- The page as `stet run` serves it, in Chromium at 60 frames a second: fingers and Space held across
  a question or a click, the keys behind the help, scrolling the help by touch, other keyboards, a
  frozen tab, windows down to 1 by 1, forced colors and large text.
- The figures at 14 sizes, as Served passed 10, 100, 200 and 1000 g. They fitted, and the page's
  heap stayed under 30 MB.
- Twenty evenings in a row, with a wipe before each order. A gentle hand earned 25 in each.
- 16,000 quick pinches at random places, on 40 clouds spun at four heats. Of those, 527 took sugar,
  none took over 1 g, and every tuft unraveled.
- The same hand at 5 to 240 frames a second. From 10 up, the clock agreed, and the clouds were within
  0.3 g. Also the layers from 46 ways of twirling, and marbling with 12 gaps between the jars.

It was all on a software GPU, mostly with drawing off, and the touches and keys were emulated. A real
touch screen may treat a long hold differently.

### For the owner to decide

6. **Should a verdict give a weight in the range, and say that it missed?** Sell 3.069 g for "Cherry,
   2 to 3 g". It reads "3.0 g, and 14 cm across. A dainty puff. 4 coins. Missed: weight."
7. **Should a refusal be put in words?** Cherry that's served for "Lemon inside mint" gets just "1.2
   g, and 8 cm across. A dainty puff." Only the picture has the shake of the head, so nothing is
   announced to a screen reader about the refusal.
8. **Should marbling allow more time between the jars?** With 0.4 seconds between the two presses it
   gets the tick at 4.2 g, and with 0.45 it doesn't. That's little time for one mouse or finger.
9. **Should the controls follow the browser's settings?** With forced colors, as in high contrast,
   the five colors' buttons are identical black circles, and the heat has no track. With the font
   size at 24 pixels, at 1280 by 760, the figures cover the buttons for cherry and lemon.
10. **Should an upright phone show the newest cloud on the counter?** At 390 by 800 the fifth cloud
    that goes there is carried out of sight, and the first two stay in full view.

## 2027-01-09, the owner's answers

The three bugs are fixed, and none of the ten questions is open.

- **Question 1.** A wipe goes on asking first from 0.4 g.
- **Question 2.** The visitor's stick gains nothing while a question or the help is up, which is
  README's rule 12. The vendor's work may still be sold.
- **Questions 3 to 10.** The behavior that they describe stands. A jar that a wipe has sent back may
  be pressed again at once.
