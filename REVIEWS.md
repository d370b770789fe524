# Reviews

## 2027-01-09, at b568311

**What was tried.** The built page in Chromium, by key, mouse and emulated touch: odd addresses, Back
and a revived page, two tabs on the draft, full and garbled storage, keys behind each dialog, slow
and repeated hints, a game of 1,023 tilts, and five small screens. A separate model of README.md's
rules gave the same par for all 24 trays, every special so far and about 22,000 surprises. It also
picked out the hard iced and homemade trays below. No wrong turn, par or score was found.

### Bugs, worst first

1. **A tray that's within the check's limit is called too tangled, and can't be played or shared.**
   - Input: make `5x5-E1d0A5-D2u0D1-A3u3-A2d3-gE3-gB4-gE5` in the editor, or open it by `?own=`.
   - Right: "Par 17.", and the address opens. Right, up, up, left, down, down, down, up, right,
     down, down, left, up, up, up, right and left serve it. README.md says that the check gives up
     after "more than 20,000 different positions", and only 15,856 lie within 17 tilts. That counts
     each bottle's square, fizz and seal, and which squares have syrup. The model and the game's own
     `replay` give the same count.
   - Seen: "It's too tangled to check.", and the address says "There's no such tray."
   - Likewise `4x4-C2r0A1-B3u3-A3l2-B1l4-D3l3-D1d2-gC1-gB2-gC3-gB4-gC4` has 5,443 positions in all,
     so it should get "It can't be served.", and it gets "It's too tangled to check." By the model,
     about 1 in 500 random layouts is affected.

2. **On a touch screen under 347 pixels wide, the page runs off the right edge.**
   - Input: `?tray=1` on a 320 by 568 phone with touch, and then left, up and right.
   - Right: it fits, as it does at that width with a mouse. README.md gives "the fit in windows from
     320 pixels wide".
   - Seen: the page is 347 pixels wide and scrolls sideways. Tilt right, Sound, Next tray, Copy link
     and the tray's rim are cut off, and so are the editor's right-hand buttons. It's 347 wide on
     screens of 340 and 344 too, and 360 fits. The font was DejaVu Sans, and another may differ.

3. **Enter doesn't mean Next tray if a dialog was open as the tray was served.**
   - Input: on `?tray=6`, press down. Then press right, and M before that turn has played out. Wait
     three seconds, and press Escape and Enter.
   - Right: Chain Reaction comes out, since README.md says that once a tray is served "Enter still
     means Next tray".
   - Seen: it says "Served in 2 tilts." and shows Next tray, but Enter does nothing.

4. **A hint sends the player back one tilt too far, just at its limit.**
   - Input: `?own=4x4-B4r0B3-A3l0C4-D3l2-D4r3-B1d3-C2d3-gC3-gA4`. Tilt left, up, left, down, down and
     right, then right and left six times over, and press H.
   - Right: "Undo 17 tilts.", since after the first tilt a hint sees a way of 15. README.md promises
     the nearest way "unless more than 16 tangled positions lie in between", and here just 16 do.
   - Seen: "I can't see a way from here. Undo 18 tilts."

### Known gaps, for the owner to decide

- **Edit a copy can cost a player their draft.** It replaces the draft without asking, and after a
  reload Undo can't bring it back. A draft that was never played or shared is then gone.
- **Serving an ordinary tray can start a very large search.** Serving `?surprise=7642` took the tab
  to about 680 MB, with no sign of it, to learn that there's no Again on ice. With `&ice=1`, it
  took 20 seconds and 870 MB to say "There's no such tray." A phone might close the tab, though none
  was tried. A hint on Rush Hour on ice, after down, left, left and left, took 4 seconds.
- **A hint can ask for more Undo than there is.** On `?tray=2`, after up, left, up and then down and
  up 510 times, it says "Undo 1,023 tilts.", and Undo stops with 23 left. Restart is the way out.
- **Six of the menu's trays have no iced version,** as README.md says. The model agrees that none of
  them can be served on ice.

## 2027-01-09, a second look, at f1e3c1d

**What was tried.** The built page in Chromium, where the first review didn't look: phones on their
side, a tablet, large text, dark and high-contrast modes, five locales and far time zones, blocked
storage, a dropped connection, double clicks, a finger held down while the game changes, 500
homemade trays, and an address with a very large check. About 1,400 random actions in two tabs, on
ordinary, iced and homemade trays, matched a separate model of README.md in position, Tilts, Best
and Your trays. No wrong turn, par or score was found, and no lost data. The three bugs are all in
what's shown, and touch and high contrast were emulated.

### Bugs, worst first

1. **On a phone held on its side, what a hint says is off the screen.**
   - Input: `?tray=2` in a 750 by 342 window with touch. Tilt up, left and up, and tap Hint.
   - Right: "There's no way to serve it from here. Undo 3 tilts." is in view, since that's all the
     hint gives. README.md gives "the fit in windows from 320 pixels wide", and no least height.
   - Seen: Hint seems to do nothing. The words lie from 346 to 364 pixels down, and the player has
     to know to scroll for them. It's the same at 800 by 280, they're cut in half at 667 by 331,
     and 844 by 390 fits.
   - Likewise in the editor, at 800 by 280. Edit a copy of that tray, choose A2 and tap Add glass.
     README.md says that an edit is refused "with the reason", but the reason is off the screen.

2. **In a light high-contrast theme, the Sound button and the present tray's name can't be read.**
   - Input: `?tray=2` with `forced-colors: active`, a light theme and the sound on. Then open Menu.
   - Right: both are as plain as their neighbors, since a player turns that mode on to see them.
   - Seen: the Sound button is cream on white, and all but invisible. In the menu, "Sticky Business"
     is white on pale yellow.

3. **"There's no such tray." is still said after the player chooses a tray that exists.**
   - Input: in a fresh browser, open `?tray=99`. Open Menu, and choose First Order.
   - Right: "Drag the tray and let go to tilt it, or use the arrows.", as after choosing Chain
     Reaction there. README.md gives the other message only to a bad address.
   - Seen: it still says "There's no such tray.", even if First Order is chosen again. A tilt clears
     it.

### Known gaps, for the owner to decide

- **If the connection drops, a slow search freezes the page.** Open `?surprise=7642`, cut it off
  from the server, and serve it by up, down, up, down, right and down. The page stood still for
  about 9 seconds. On `?tray=22&ice=1` with the background script out of reach, a hint after down,
  left, left, up, right and down froze it for 6 seconds. With the connection up, neither held the
  page for a tenth of a second. README.md doesn't say what should happen offline.
