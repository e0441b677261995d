# Reviews

## 2027-01-09, at 9df2b43

One bug was found. Cuts are given as Tilt, Swing, Slide.

### Bug: on a touch screen at 390 by 800, Cut is off the bottom

- **Input.** Open the page at 390 by 800 pixels with a touch screen, as on a phone. In a test, that's `tab = open_blank_tab(); tab.add_touch_screen(); tab.resize(390, 800); tab.visit("/"); wait(2s); tab.bounding_box("Cut")`.
- **Right answer.** The whole button is in view. README.md says "At 390 by 800 pixels, Cut is in view without scrolling."
- **What it did.** Cut runs from 796 to 840 pixels down, so at most 4 of its 44 pixels show, and the player has to scroll to cut. That's so on all twelve orders and on the first surprise. In a banquet it just fits, ending at 798, and without a touch screen it ends at about 762. It was seen with Chromium's touch emulation and this project's test fonts, and not on a real phone.

### For the owner to decide

Each of these was seen, and follows README.md's detailed rules.

1. **A code can replace a banquet that was played differently, though How to play says that such a banquet "stays as it is".** In Banquet 1, cut the Crescent four times at 8, 90, 24 and then at 62, -20, -4, and move on. With 7 puddings left, the best score still possible is 20. Load the code of a perfect Banquet 1: the page says "Loaded 1 finished banquet.", and lists 24. So the four wasted puddings are forgiven, which a player could take to break rule 6. It can cost a player too. After one perfect cut and Move on, a code whose Banquet 1 ran out of puddings on the Kite ends the banquet here with 3, without asking.
2. **A moment's play on a new device fixes a score there for good.** On the phone, open Banquet 1 and leave the Crescent uncut. Then load a laptop's code, which has eight scores of 24. No banquet is loaded until Banquet 1 has been finished on the phone. Its laptop score can then never be brought over.
3. **Face on gives away a fruit's slice before the cut.** On the Heart, aim at 64, 70, 4 and press Face on. No line is drawn, but the fruit in front of the blade is brighter, and its edge is the slice's outline. Rule 7 says that no slice is shown.
4. **A code can be made up,** with any scores, since it isn't signed. Loading one can't be undone, short of clearing the browser's storage.

### What else was tried, and held

- **The built page in Chromium.** Double clicks and double taps on Cut, Try again and Move on, with and without reduced motion. Enter pressed twice or held, and C and Ctrl+C over a dialog. A reload while the halves part, and a browser that's killed just after a cut. A perfect shape that touches the ring, and a worse cut after a perfect one.
- **Codes,** made by a separate script. Old ones, the same one twice, and one loaded while another tab asks about the angle. One that would lift the limit, and ones loaded after a save had failed. Doubled, capitalized and wrapped ones, 2,000,000 hyphens, and up to 65,000 banquets, each answered within two seconds.
- **Sections,** against the project's slow models. Counts and areas agreed for 120,000 cuts on the courses of Banquets 2 to 41, for 48,000 cuts at multiples of 15 degrees on the menu, and for the requests of surprises 301 to 2,300. Likeness was within a point for near misses in Banquets 2 to 21.

No other browser was tried, and nor were two tabs that save within a few milliseconds of each other.
