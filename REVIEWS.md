# Reviews

## 2027-01-09, at 9df2b43

One bug was found. Cuts are given as Tilt, Swing, Slide.

### Bug: on a touch screen at 390 by 800, Cut is off the bottom

- **Input.** Open the page at 390 by 800 pixels with a touch screen, as on a phone. In a test, that's `tab = open_blank_tab(); tab.add_touch_screen(); tab.resize(390, 800); tab.visit("/"); wait(2s); tab.bounding_box("Cut")`.
- **Right answer.** The whole button is in view. README.md says "At 390 by 800 pixels, Cut is in view without scrolling."
- **What it did.** Cut runs from 796 to 840 pixels down, so at most 4 of its 44 pixels show, and the player has to scroll to cut. That's so on all twelve orders and on the first surprise. In a banquet it just fits, ending at 798, and without a touch screen it ends at about 762. It was seen with Chromium's touch emulation and this project's test fonts, and not on a real phone.

### For the owner to decide

Each of these was seen, and follows README.md's detailed rules.

1. **A code can replace a banquet that was played differently, though How to play says that such a banquet "stays as it is".** In Banquet 1, cut the Crescent four times at 8, 90, 24 and then at 62, -20, -4, and move on. With 7 puddings left, the best score still possible is 20. Load the code of a perfect Banquet 1: the page says "Loaded 1 finished banquet.", and lists 24. So the four wasted puddings are forgiven, which a player could take to break rule 6. It can cost a player too. After one perfect cut and Move on, a code whose Banquet 1 ran out of puddings on the Kite ends the banquet here with 3, without asking.
2. **A moment's play on a new device fixes a score there for good.** On the phone, open Banquet 1 and leave the Crescent uncut. Then load a laptop's code, which has eight scores of 24. No banquet is loaded until Banquet 1 has been finished on the phone. Its laptop score can then never be brought over.
3. **Face on gives away a fruit's slice before the cut.** On the Heart, aim at 64, 70, 4 and press Face on. No line is drawn, but the fruit in front of the blade is brighter, and its edge is the slice's outline. Rule 7 says that no slice is shown.
4. **A code can be made up,** with any scores, since it isn't signed. Loading one can't be undone, short of clearing the browser's storage.

### What else was tried, and held

- **The built page in Chromium.** Double clicks and double taps on Cut, Try again and Move on, with and without reduced motion. Enter pressed twice or held, and C and Ctrl+C over a dialog. A reload while the halves part, and a browser that's killed just after a cut. A perfect shape that touches the ring, and a worse cut after a perfect one.
- **Codes,** made by a separate script. Old ones, the same one twice, and one loaded while another tab asks about the angle. One that would lift the limit, and ones loaded after a save had failed. Doubled, capitalized and wrapped ones, 2,000,000 hyphens, and up to 65,000 banquets, each answered within two seconds.
- **Sections,** against the project's slow models. Counts and areas agreed for 120,000 cuts on the courses of Banquets 2 to 41, for 48,000 cuts at multiples of 15 degrees on the menu, and for the requests of surprises 301 to 2,300. Likeness was within a point for near misses in Banquets 2 to 21.

No other browser was tried, and nor were two tabs that save within a few milliseconds of each other.

## 2027-01-09, a second look, at c5703b1

Three bugs were found, none of them in judging a cut. Each needs an unusual browser state. The code hasn't changed since the review above, so what that found is still open.

### Bug 1: a tab goes on losing hearts after storage has room again

- **Input.** With storage full, cut the Oval at 43, 90, 4, and dismiss the notice that it couldn't be saved. Make room. In a second tab, cut the Triangle at 55, 45, 40. Back in the first, cut the Hexagon at 55, 45, 0 and the Star at 50, 110, 0, and reload. Up to the Hexagon, a test is `a = open_game(); a.set_storage_full(true); cut_at(a, (43, 90, 4)); a.click("Dismiss"); a.set_storage_full(false); b = open_game(); open_order(b, "Triangle"); cut_at(b, (55, 45, 40)); open_order(a, "Hexagon"); cut_at(a, (55, 45, 0)); a.stored(:local, "pudding")`.
- **Right answer.** The Hexagon and the Star keep three hearts each, since there was room when they were cut. That's rule 5, and README.md says "Hearts are saved as the cut is made, before they're shown." At the least, the page should say that they weren't saved.
- **What it did.** It showed their hearts on the menu, saved none, and gave no new notice. After the reload only the Triangle had hearts. Without the second tab's cut, the Hexagon is saved, and the Oval with it.
- **Loading in that tab** before the reload saves a code's banquets, but not its hearts or surprises. The page says "That code couldn't all be saved. Reload, and try again.", and reloading is what loses the tab's own hearts.

### Bug 2: the request stays blank after the browser's graphics restart

- **Input.** Open Banquet 1 in a Chromium whose canvases are accelerated, and restart its GPU process, as a driver's crash would. Here the flags were `--enable-gpu --use-angle=swiftshader --enable-unsafe-swiftshader --ignore-gpu-blocklist --enable-gpu-rasterization`, and the DevTools command was `Browser.crashGpuProcess`.
- **Right answer.** The pictures come back once the browser has restored the canvases, which it did. SPEC.md has the slice shown "beside the requested hexagon, star or heart".
- **What it did.** The pudding and the Ordered card went blank. The pudding came back when the blade was moved. The card stayed blank through that, a cut, Try again and pressing Banquet, while cuts could still be made. Opening another order and coming back brought it back.

### Bug 3: in a high-contrast theme, the Sound button is invisible while the sound is on

- **Input.** Open the page with `forced-colors: active`, as Windows's contrast themes set it. It was seen in Chromium's emulation, both light and dark.
- **Right answer.** The button shows, as the trophy and How to play do on each side of it. It's the game's only way to mute.
- **What it did.** Its icon and border were white on white, or black on black, leaving an empty gap. It shows once it's muted. In the light theme, the open order's number is cream on white, and can hardly be read either.

### For the owner to decide

1. **A save that can't be read starts over without a word.** With the last five characters cut from the saved banquets, a player on Banquet 9 is put at Banquet 1. The old text is kept under `banquets.unread`, but the page never says so. A test expects the menu to start over too, so it looks deliberate.
2. **Two tabs that cut at once pay for one pudding,** and both are shown their slice. That's the gap that README.md names, and it's as narrow as it says: it happened at up to 6 milliseconds apart, and never at 9 or more.
3. **A double tap on the trophy's Back to the pudding can move the blade.** In a banquet at 390 by 800, the second tap landed on a slider, and Swing went from 90 to -172. Second taps that landed on Cut or Finish were ignored.

### What else was tried, and held

All of it was on the released build, in Chromium.

- **Drawing and judging through the page.** 1,900 random and edge-case cuts, on the menu, a surprise and every course of Banquets 42 to 61, gave no error. Two dozen served pictures were looked at, and matched their words. Surprises 301 to 1,800 each opened in under 0.1 seconds.
- **Screens.** At nine sizes from 320 by 568 to 1366 by 650, nothing scrolls sideways. The dialogs are readable on a phone in a light theme. The scores of 150 banquets scroll to their end, and those of 300 sort.
- **Input.** A drag that ends off the canvas, selecting the code by dragging out of its dialog, keys while a slider has the focus, and a tap on the backdrop over Cut.
- **Saves.** Going Back to a cached page after another tab has played, and a stopped banquet's tab, which doesn't overwrite another's later cuts.
- **Pastes.** A number with a million digits, half a surrogate pair, a NUL, Arabic digits and HTML were refused, and saved nothing. A code with the largest count of surprises loads, and its next surprise opens.

No other browser, real phone or screen reader was tried.
