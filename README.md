# Do Not Shake

A puzzle game for the browser. Tilt a waiter's tray of soda bottles, and park the ordered ones on
their coasters, still sealed. Every knock adds fizz, and a full bottle blows its cap, so you spend
the spares to ram the order along and to lay syrup where it has to stop.

There are 24 trays, a special for each day, and any number of made-up surprises. Drag the tray and
let go, or use the arrow keys or buttons. Holding a drag, pointing at a button, or Shift with an
arrow previews the tilt. Z undoes, Y redoes, R restarts, H gives a hint, M opens the menu and ?
shows the rules. A restart can be undone, and so can choosing the tray that's already out, which
restarts it. Par earns three stars, and up to two tilts more earns two. Best scores and half-played
trays are kept in the browser, and each tray has an address to share. Most trays can be served
again on ice. Players can also make a tray of their own, and send it to a friend.

    stet run --watch    # serves it at http://127.0.0.1:8080
    stet prove
    stet test           # the page tests need Chromium

It's written in Stet, whose pages are experimental. It has only been tried in Chromium.

## The rules

The brief left the details open, and these are the ones that were chosen.

- A tilt slides every bottle until it meets the rim, a glass, another bottle or syrup. Bottles never
  turn, and coasters don't stop them. A tilt that moves nothing isn't counted.
- Each collision adds one level of fizz to each sealed bottle in it. So a bottle that hits the rim
  and is then run into gains two. Resting against something adds nothing.
- Five is full. Once the slides are over, full bottles erupt one at a time, and the next is always
  the full one with the lowest number. A bottle that a ram fills can go ahead of one that's waiting.
- In the preview and as it happens, each full bottle is tagged with the place at which it will
  really erupt in that turn. So "1st" and "3rd" with no "2nd" mean that a ram is about to fill
  another.
- An erupting bottle shoots away from its cap. A bottle that it hits, even from touching, takes a
  knock and slides on, and may ram another. The empty bottle stays on the tray and still slides.
- An eruption leaves syrup on each square from its first to its last. A bottle that slides or is
  rammed into syrup stops there without a knock, and the next tilt pulls it free. An erupting bottle
  skids across.
- A tray is served when a turn ends with each ordered bottle sealed on its own coaster. It's lost
  if one of them erupts, though that can be undone.

## On a small screen

- The game, the menu and the editor fit from 320 pixels wide, with a mouse or with touch.
- From that width, a page that isn't zoomed never slides sideways, with animations on or off, and
  nothing is cut off to achieve that. So the "Order up!" stamp comes down from a size that fits the
  screen, and on a phone a tall tray tips less.
- In a sideways window from 568 wide and 280 high, whatever the game or the editor says is in view
  without scrolling, and clear of the tray. Only the "Order up!" stamp sits on the tray's rim.
- In a small sideways window the tray has the whole height. The words go beside it, under the ticket
  or the editor's controls, which scroll by themselves.

## Keeping your place

- Each tray's counted tilts are kept after every tilt, undo, redo and restart. However you come back
  to a tray, it's at once just what those tilts make of its start, even if that's lost. Coming back
  never adds fizz or changes a score.
- Undo then goes back through the kept tilts to the start. What could be redone isn't kept, nor is
  anything from before a restart.
- A tray comes out fresh if it was left served or with no tilts, or if what's kept for it can't be
  read or played to its last tilt. So does one whose tilts the browser had no room for.
- With two tabs on one tray, the later change is kept, and neither tab's game changes. Opening a
  tray isn't a change, and nor is a tilt that isn't counted.

## Addresses

- `?tray=17` is a tray on the menu, from 1 to 24. `?surprise=7` is a surprise, from 1 to 99999.
  `?special=2027-02-14` is a day's special, from 2000-01-01 up to the player's tomorrow. It's headed
  "Today's special" while it's that day for the player, and otherwise "Daily special".
- `?own=4x4-C4u0C2-gA1-gD2-sB3` is a homemade tray: columns by rows, each bottle in number order
  (square, cap as u, r, d or l, fizz, and any coaster's square), then glasses, then syrup. Those
  last are written in reading order, but may come anywhere after the size. It's a bad value if it's
  malformed, has a part twice, breaks a limit or gets no par.
- `?tray=6&ice=1`, in either order, is a tray, a surprise or a special on ice. It's bad if `ice` has
  another value, comes twice or comes alone, or if that tray has no iced version.
- The plain address opens the last of the 24 that was chosen, from the menu or by Next tray.
  Following a link, Again on ice, Back and Forward don't count as choosing.
- A bad value, or more than one of the four (or one of them twice), opens what the plain address
  would, and says "There's no such tray." Anything else in an address is ignored. No address, and
  nothing that's saved, can break the page or set out a tray that has no solution.
- Choosing another tray adds its address to the browser's history. A plain or bad address is
  replaced by that of the tray that it opened, so that Back and a reload find the same tray.
- Copy link copies the tray's whole address, or shows it if the browser refuses. What it says, and
  "There's no such tray.", show even on a tray that's served or lost, in place of the usual message.

## On ice

- Once a tray is served, Again on ice appears beside Next tray, and Enter still means Next tray. On
  ice, each bottle that had fizz starts with one level less, and nothing else changes.
- A tray has an iced version just if it has fizz to lose, the check finds a way to serve it without
  that fizz, and it's neither homemade nor on ice already. The rest get no second helping.
- Table for Two, Party of Three, Family Style, Regulars, One for the Road and Last Call can't be
  served on ice, and nor can about a quarter of the surprises and specials.
- Its par is the fewest tilts on ice, and it may need no eruption. It has its own Best and kept
  tilts, its stars don't count toward the 72, and the menu doesn't list it. It has the ordinary
  tray's heading, and Next tray leads where it would from that one.
- Every search on ice keeps to the check's limit of 8 tilts and 20,000 positions (see Making a
  tray). About one surprise or special in a hundred is too tangled on ice, so it has no button and
  its iced address is bad. None of the menu's trays is.
- A hint on ice gives up just as one on a homemade tray does. A slow one says "Looking for a way…".

## The keyboard's preview

- Shift with an arrow previews as pointing at its button does, and changes nothing in the game. It
  calls off a drag. If a turn is playing out, the preview waits for its end.
- It stays until another preview replaces it, or until Escape, a tilt, undo, redo, restart, another
  tray or a dialog. Those keys end it even when they have nothing else to do.

## Making a tray

- In the menu, Make a tray opens the draft, and Edit a copy replaces it with the start of the tray
  that's out. The first draft is a bare 5 by 5. Editing never changes a game or a score.
- Edit a copy first asks "Replace your draft?", unless the draft is the bare 5 by 5, is the same as
  the copy, or is listed in Your trays. Keep it, or Escape, returns to the menu and changes nothing.
  The browser's Back and Forward count as Keep it.
- A tray has 3 to 6 columns and rows, and up to six sealed bottles, with fizz from 0 to 4. Up to
  three have a coaster, and in number order those are cherry, blueberry and lime. A glass shares its
  square with nothing, and nor do two bottles, two coasters or two lots of syrup share one. An edit
  that breaks a limit is refused, with the reason.
- A new bottle takes the next number, with its cap up and no fizz. Two bottles can swap numbers,
  each keeping its coaster. Removing a bottle removes its coaster and closes the gap in the numbers.
  Shrinking removes what falls off the right or bottom.
- Choose a square, and then use the buttons to add, change, move or remove what's on it. Dragging
  moves a square's top thing. Move takes any of them, and puts it on the next square that's chosen.
- The arrows choose a square. B, G and S add a bottle, a glass and syrup, and a bottle's number puts
  its coaster there. T turns a cap, F changes fizz, M picks up and puts down, and Delete removes. Z
  undoes, Y redoes, and Escape puts back what's held, or else leaves. Tab reaches every button.
- The browser keeps one draft for all of its tabs. Every edit can be undone and redone, even Edit a
  copy, until the page is reloaded or another tab changes the draft.
- After each edit the verdict is the first of these that applies: "Give a bottle a coaster.", "It's
  served already.", "Par 3." (with "It needs no eruption." if a way that short has none), "It can't
  be served." and "It's too tangled to check." A slow check says "Checking…", and holds up no edit.
  Play it and Copy link work only while the draft has a par.
- **The check's limit.** It tries all that one tilt can do, then all that two can, and so on. It
  always goes as far as 8 tilts. After that it gives up once it has met more than 20,000 different
  positions, which it counts before each further tilt. Two are the same if each bottle has the same
  square and is either empty in both or sealed with the same fizz, and the same squares have syrup.
  A lost tray isn't counted, and time plays no part.

## Homemade trays

- One plays like any other. Its Best and kept tilts belong to that exact layout, even if it copies a
  tray on the menu, and its stars don't count toward the 72. Next tray leads to a surprise.
- A hint has the check's limit. If it gives up, it says "I can't see a way from here.", and how many
  tilts to undo to reach a way that it can see. That's the nearest, unless 16 or more tangled
  positions lie in between. "There's no way" is said only when that's certain. Meanwhile it says
  "Looking for a way…", and the hint is dropped if the game moves on.
- Your trays, in the menu, lists each one that was opened by Play it or given a counted tilt. The
  one that joined the list last comes first, and playing one again doesn't move it. Remove keeps its
  score and its kept tilts, and another tilt or Play it lists it again.
- Play it is like choosing from the menu, so it restarts a tray that's already out.
- On a phone, a tall tray is drawn smaller, so that the row with Undo stays in view.

## Known limits

- In a light high-contrast theme, the Sound button and the present tray's name in the menu can't be
  read.
- Enter doesn't mean Next tray if a dialog was open as the tray was served.
- "There's no such tray." stays after choosing the tray that's already out, if it has no tilts.
- With 16 or more tangled positions in between, a hint can say to undo more tilts than are needed.
  With just 16, that's one tilt more.
- After 1,000 tilts, a hint can ask for more Undo than there is.
- Enlarged text counts as zooming, so with it a narrow page can slide sideways.

## What's proved

These hold for every tray and every tilt. The rules of a turn are written a second time in
rules/referee.stet, which judges by where things lay before and after, and calls none of the code
that moves or knocks a bottle. Every turn that a game plays is proved to satisfy it.

- No bottle is ever off the tray, in a glass, or on another bottle.
- In a tilt, every bottle slides until it meets something, and passes through nothing. Only an
  erupting bottle crosses syrup.
- A bottle gains fizz only from a collision, and exactly one level from each, up to full. That
  covers the slides, the eruptions and whole chains of rams. A tilt toward a side on which
  everything is resting changes nothing, unless a bottle was full to begin with.
- Only a full bottle erupts, always the lowest-numbered one at that moment, and away from its cap.
  The eruptions that a turn reports are those, in that order. Each leaves syrup on its stripe, and
  nowhere else.
- No bottle erupts twice or is ever resealed. A turn always ends, without a panic, and with no
  bottle left full.
- The tags that are worked out for a preview, and for the start of each eruption, are on just the
  full bottles, and each has the place at which its bottle really erupts. When they're shown and how
  they're painted is only tested.
- A tray counts as served exactly when every ordered bottle is sealed and on its coaster, and as
  lost exactly when one of them is open.
- A game refuses a tilt only if it's over or nothing would happen, and then nothing changes. Its
  tray is always what its counted tilts have made of the puzzle's.
- A player who follows a puzzle's solution serves it, within par and for three stars. That there is
  a solution is checked each time a puzzle is made, by playing it out: at build time for the menu,
  and in the page for the rest. What's proved is that no puzzle can be made without passing that
  check. That par can't be beaten is proved for iced and homemade trays, and tested for the others.
- There's a hint for every tray that's still in play. A hinted tilt begins a way to serve it in the
  number of tilts that's promised, and no way is shorter.
- A hint says that there's no way only when there's none, and never misses a way of up to 8 tilts.
  It gives up on a longer one only past the check's limit. That hints never give up on the game's
  ordinary trays is only tested.
- A player who follows the hints from the start of an iced or homemade tray serves it in par, so no
  hint gives up on the way. For the ordinary trays that's only tested.
- No check, for a verdict, a hint or a tray on ice, goes a tilt further once it's 8 tilts deep and
  has met over 20,000 positions.
- Going back as many tilts as a hint says leads to a tray that can be served. That it's no further
  than needed is only tested. Undo may not reach that far in a very long game, since it remembers
  only 1,000 steps more than the tilts that a tray came back with.
- A game that was left unserved comes back exactly from its tilts. Whatever is kept for a tray, it
  comes back with all of the tilts that were read or with none, and they never serve it. Writing
  them as text, reading them, and when they're saved are only tested.
- Following an address saves nothing, and nor does bringing back a tray's kept tilts, so neither can
  change a score.
- No address names a tray or a surprise outside its range, or a special from before 2000 or after
  tomorrow, whether on ice or not. Which tray it names, that good addresses are accepted, that a
  copied link leads back to its tray, and finding the player's date are only tested.
- Recording a score never loses or worsens one, or touches another tray's. When it's recorded, and
  saving it, are only tested.
- An iced tray is the ordinary one with a level less in each bottle that had fizz, and no other
  change. It can be served with its order sealed, and has the fewest tilts as its par. A tray is
  denied one only if it's homemade, is on ice already, has no fizz, or on ice can't be served or is
  too tangled. When the button shows is only tested.
- An iced tray has a different name to be saved under from the ordinary tray's. That the page saves
  its score and tilts under that name, and leaves it out of the 72 stars, is only tested.
- A draft or a homemade tray keeps every limit, whether it came from an edit, an address or storage.
  An edit is refused just when its result would break one. What each edit does, and which reason is
  given, are only tested.
- A homemade tray can be served with its order sealed, isn't served to begin with, and has the
  fewest tilts as its par. No tray that takes from 1 to 8 tilts is denied a par, but a longer one
  may be. That a copy of One for the Road gets its par of 9 is only tested.
- The editor says "Give a bottle a coaster." and "It's served already." just when they apply, and
  "It can't be served." only when that's so. "It needs no eruption." goes with a par exactly when
  some way that short leaves every bottle sealed. The wording, and that the verdict shown is the
  present draft's, are only tested.
- The check calls a tray too tangled only if, after 8 tilts or more, there's no way yet and it has
  met over 20,000 really different positions. A tray like that never gets a par, on ice or not. The
  editor takes a shorter look first, and that it never says "too tangled" from that is only tested.
- A layout's code reads back as exactly that layout, so no two share one. Putting it in an address,
  taking it out, and filing scores and tilts under it are only tested.
- With up to three bottles in the order, each has a flavor that no other bottle has.
- Edit a copy replaces the draft only after the player has said yes, or the page has found that it
  wouldn't be lost. Finding that is only tested.
- No key in the editor, and no edit, undo or redo that one makes, records a score, changes a tray's
  kept tilts or changes the game's picture. That the same goes for its buttons and for Edit a copy,
  and that no key gets through to the game, is only tested.

Only a turn is proved to end without a panic. The other proofs say what's true if the code finishes,
and `stet prove` lists that as assumed. They also stop short of the page: nothing is proved about
which game a key or a button acts on, or about what's drawn.

## What's only tested

- Whole turns also agree with a separate, plain model in which the bottles move together. That
  checks the referee's reading of the rules as well as the code's.
- On the game's ordinary trays, par is the fewest tilts possible, by the real search and by trying
  every series of tilts. Every tray has an order, and every one but the first needs an eruption. All
  24 on the menu are searched in full, and so is a sample of the made-up ones. That making one up
  comes to an end, with a solution that passes the check, is seen in that sample. It was also seen
  once, outside the tests, for all 99,999 surprises and every special from 2000 to 2037.
- Following the hints serves a tray, and they find the nearest way back from a dead end.
- The animation starts and ends as the rules say, it agrees with the preview, and each tag is up
  while its bottle waits. A bottle's "+1" signs add up to the fizz that it gains. After every event
  in the page tests, the screen is bound for the game's own tray.
- Tags can be read where they're crowded: nothing is painted over one, it has the right digit, and
  in a preview its bottle's number is beside it. The test reads the digits from the canvas, by
  comparing them with the bottles' labels.
- The page: keys, buttons, drags, touches, previews, undo, the ticket's figures, stars, saved
  scores, kept trays, two tabs, Back and Forward, Copy link, the fit in windows from 320 pixels
  wide, with a mouse or with touch, and sample pixels of the canvas. When each sound is due is
  tested, but nobody has listened to them.
- That the longest things that are said, such as an address that the browser won't copy, are in view
  in sideways windows. Touch is emulated, and no real phone has been tried.
- That the page stays put with animations on, as the stamp arrives after a tilt, once Redo or Undo
  has brought it back, and however far the tray leans.
- On ice: which of the 24 have an iced version, par by a second search, the button, a tray that's
  too tangled, and an iced and an ordinary tray played at once in two tabs.
- The editor by mouse, touch and keyboard, its fit, its slow checks, the kept draft, and Your trays.

## The code

In site/src, rules/ has the rules, the inventor and its search, the check, and layouts with their
edits and codes, with no vars or views. homemade.stet gives a layout its verdict, yours.stet keeps
Your trays, and editor/ is the editor. menu.stet has the trays, as diagrams. ice.stet puts one on
ice, and cooler.stet runs that search in the background. play.stet holds the game, which changes at
once, and show.stet lets the screen catch up by way of playback.stet. kept.stet has the rules for
coming back to a tray, and progress.stet does the saving. address.stet reads and writes addresses.
paint/ draws the canvas, and app.stet puts the page together. fit.tests measures it on phones,
and motion.tests does so with animations on.

Of Stet's own parts, it uses the look, icons, dialog, shortcuts, extra/undo and extra/gestures. It
leaves toasts, because a message has to stay under the tray until the next tilt, and tooltips,
because pointing at a tilt button already previews it. The editor leaves extra/sortable, which puts
rows in order and has no squares to leave bare or to stack things on, and the shortcuts' Sheet,
which would take more room than the editor's own controls.
