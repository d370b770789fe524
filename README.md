# Do Not Shake

Do Not Shake is a puzzle game for the browser. You tilt a waiter's tray of soda bottles, and try to
park the ordered ones on their coasters, still sealed, in as few tilts as you can. Every knock adds
fizz, and a full bottle blows its cap. So you sacrifice the spare bottles, to ram the order along
and to lay syrup where it has to stop.

The menu has 24 trays, a special for each day, and made-up surprises. Most trays can be served again
*on ice*, with less fizz. You can also make a *homemade* tray, and send it to a friend.

## Start it

You need Stet and Node 22.15 or later. Run this in the project's folder, and the game is at
http://127.0.0.1:8080.

    stet run --watch

## Play a tray

Open http://127.0.0.1:8080/?tray=2, which is Sticky Business. Bottle 1 is the order, and has one
level of fizz. Bottle 2 is a spare with four, and five is full. Below, `o` is the order's coaster,
`#` is a glass and `~` is syrup.

       At the start       After Right        After Left
       A B C D E          A B C D E          A B C D E
    1  . . # . .          . . # . .          . . # . .
    2  2 1 . o .          . . . ~ 1          . . . 1 .
    3  . # . . .          . # . ~ .          . # . ~ .
    4  . . . . .          . . . 2 .          2 . . ~ .

1. Press the Right arrow. Bottle 1 slides over its coaster and hits the rim, and bottle 2 runs into
   it. That knock fills the spare, which blows its cap and shoots down the tray, leaving syrup on
   the coaster. The game says "Tilted right. Bottle 2 erupted."
2. Press the Left arrow. Bottle 1 slides into the syrup, and stops there on its coaster. The game
   says "Served in 2 tilts. That can't be beaten."

Two tilts is this tray's *par*, the fewest that can serve it, so you earn three stars.

| To do this | Do this |
|-|-|
| Tilt | Press an arrow key or a tilt button, or drag the tray and let go. |
| Preview a tilt | Press Shift with an arrow key, point at a tilt button, or hold a drag. |
| Undo, redo or restart | Press Z, Y or R. |
| Get a hint | Press H. |
| Open the menu or How to play | Press M or ?. |

## What's proved, and what's only tested

`stet prove` proves claims for every tray and every tilt, and `stet test` tries examples, using
Chromium for the page. Only a turn is proved to end without a panic. The other proofs say what's
true if the code finishes, and `stet prove` lists that as assumed. Nothing is proved about what's
drawn, or about which game a key or a button acts on.

### The promises in SPEC.md

- **A bottle gains fizz only from a real collision.** It's proved to gain exactly one level from
  each, up to full, through slides, eruptions and whole chains of rams. A tilt toward a side on
  which everything is resting changes nothing, unless a bottle was full to begin with.
- **Each bottle erupts at most once.** That's proved, and so is that none is ever resealed. A turn
  always ends, and leaves no bottle full.
- **Eruptions follow a visible order.** It's proved that only a full bottle erupts, always the
  lowest-numbered one at that moment, and that a turn reports them in that order. The tags that are
  worked out for a preview, and for the start of each eruption, are on just the full bottles, and
  give their true places. When the tags are shown, and that they can be read, is only tested.
- **Every tray has a solution that leaves the order sealed.** That's checked each time a puzzle is
  made, by playing the solution out. It's proved that no puzzle can be made without passing, and
  that following its solution earns three stars. That par can't be beaten is proved for iced and
  homemade trays, and only tested for the others.

### Also proved

**Turns.** The rules are written a second time in rules/referee.stet, which judges by where things
lay before and after. Every turn that a game plays satisfies it.

- In a tilt, every bottle slides until it meets something, and passes through nothing. No bottle is
  ever off the tray, in a glass, or on another bottle.
- An erupting bottle shoots away from its cap, and leaves syrup on its stripe and nowhere else. No
  other bottle crosses syrup.
- A tray is served exactly when every ordered bottle is sealed and on its coaster, and is lost
  exactly when one of them is open.
- A game refuses a tilt only if it's over or nothing would happen, and then nothing changes. Its
  tray is always what its counted tilts have made of the puzzle's.

**Hints and the check.** [The check](#the-check) is the search for the fewest tilts. It calls a tray
*too tangled* when it gives up.

- It gives up only if, after 8 tilts or more, there's no way yet and it has met over 20,000 really
  different positions. Once that's so, it never goes a tilt further, and the tray never gets a par.
  That the editor never says "too tangled" from its shorter first look is only tested.
- Every tray that's still in play has a hint. A hinted tilt begins a way of the length that's
  promised, and no way is shorter. A hint never misses a way of up to 8 tilts, gives up only as the
  check does, and says that there's no way only when there's none.
- Going back as many tilts as a hint says leads to a tray that can be served. That it's no further
  than needed is only tested.
- Following the hints from the start of an iced or homemade tray serves it in par. For the other
  trays that's only tested, and so is that their hints never give up.

**Saving and addresses.**

- A game that was left unserved comes back exactly from its tilts. Whatever is kept for a tray, it
  comes back with all of the tilts that were read or with none, and they never serve it. Writing
  them as text, reading them, and when they're saved are only tested.
- Recording a score never loses or worsens one, or touches another tray's. When it's recorded, and
  saving it, are only tested.
- Following an address saves nothing, and nor does bringing back a tray's kept tilts.
- No address names a tray or a surprise outside its range, or a special from before 2000 or after
  tomorrow. Which tray it names, that good addresses are accepted, that a copied link leads back to
  its tray, and finding the player's date are only tested.

**Iced and homemade trays.**

- An iced tray is the ordinary one with a level less in each bottle that had fizz. A tray is denied
  one only for the reasons under [On ice](#on-ice). When the button shows is only tested.
- An iced tray has a different id from the ordinary one. That the page saves its score and tilts
  under that id, and leaves it out of the 72 stars, is only tested.
- A draft or a homemade tray keeps every limit, whether it came from an edit, an address or storage,
  and an edit is refused just when it would break one. What each edit does, and which reason is
  given, are only tested.
- No homemade tray is served to begin with, and no draft that takes from 1 to 8 tilts is denied a
  par. That a copy of One for the Road gets its par of 9 is only tested.
- The editor says "Give a bottle a coaster." and "It's served already." just when they apply, and
  "It can't be served." only when that's so. It says "It needs no eruption." exactly when some way
  of par's length leaves every bottle sealed. The wording, and that the verdict shown is the present
  draft's, are only tested.
- A layout's code reads back as exactly that layout, so no two share one. Its use in addresses and
  in storage is only tested.
- With up to three bottles in the order, each has a flavor that no other bottle has.
- Edit a copy replaces the draft only after the player has said yes, or the page has found that it
  wouldn't be lost. Finding that is only tested.
- No key in the editor records a score, changes kept tilts or changes the game's picture. That the
  same goes for its buttons and for Edit a copy, and that no key gets through to the game, is only
  tested.

### Only tested

- Whole turns agree with a separate, plain model in which the bottles move together. That checks the
  referee's reading of the rules as well as the code's.
- The menu's 24 trays and a sample of the made-up ones are searched in full. Each has an order, no
  series of tilts beats its par, and all but the first need an eruption. That making one up ends
  with a puzzle was also seen once, outside the tests, for all 99,999 surprises and every special
  from 2000 to 2037.
- A second search agrees about which of the 24 have an iced version, and about their pars.
- Four made-up trays, and a sample of what browsers have saved, are pinned so that they can't change
  unnoticed. So are the check's figures of 8 and 20,000, and the example above.
- The animation starts and ends as the rules say, and agrees with the preview. A bottle's "+1" signs
  add up to the fizz that it gains. Crowded tags are read back from the canvas's pixels.
- The page tests play by keyboard, mouse and emulated touch. They cover previews, Undo, the ticket,
  stars, saving, two tabs, Back and Forward, Copy link, ice, the editor and Your trays. After every
  event, they check that the screen is on its way to the game's own tray.
- The page is measured in windows from 320 pixels wide, either way up, with the longest things that
  it can say, and with animations on and off.

## Known limits

- In a light high-contrast theme, the Sound button and the present tray's name in the menu can't be
  read.
- Enter doesn't mean Next tray if a dialog was open as the tray was served.
- "There's no such tray." stays after choosing the tray that's already out, if it has no tilts.
- With just 16 tangled positions in between, a hint can say to undo one tilt more than is needed.
- After 1,000 tilts, a hint can ask for more Undo than there is.
- Enlarged text counts as zooming, so with it a narrow page can slide sideways.
- Stet's pages are experimental, and the game has only been tried in Chromium. No real phone has
  been tried, and nobody has listened to the sounds, though when each is due is tested.

## The rules

SPEC.md leaves the details open, and this is their only home.

### A turn

- A tilt slides every bottle until it meets the rim, a glass, another bottle or syrup. Bottles never
  turn, and coasters don't stop them. A tilt that moves nothing isn't counted.
- Each collision adds one level of fizz to each sealed bottle in it. So a bottle that hits the rim
  and is then run into gains two. Resting against something adds nothing.
- Five is full. Once the slides are over, full bottles erupt one at a time, and the next is always
  the full one with the lowest number. A bottle that a ram fills can go ahead of one that's waiting.
- In the preview and as it happens, each full bottle is tagged with the place at which it will erupt
  in that turn. So "1st" and "3rd" with no "2nd" mean that a ram is about to fill another.
- An erupting bottle shoots away from its cap. A bottle that it hits, even from touching, takes a
  knock and slides on, and may ram another. The empty bottle stays on the tray and still slides.
- An eruption leaves syrup on each square from its first to its last. A bottle that slides or is
  rammed into syrup stops there without a knock, and the next tilt pulls it free. An erupting bottle
  skids across.
- A tray is served when a turn ends with each ordered bottle sealed on its own coaster. It's lost if
  one of them erupts, though that can be undone.

### Scores, Undo and the next tray

- Par earns three stars, up to two tilts more earns two, and any more earns one. Only the menu's 24
  trays count toward the total of 72.
- The browser keeps each tray's Best. An iced tray has its own Best and kept tilts. A homemade
  tray's belong to that exact layout, even if it copies a tray on the menu.
- Choosing the tray that's already out restarts it, and a restart can be undone. Undo remembers
  1,000 steps more than the tilts that a tray came back with.
- Once a tray is served, Enter means Next tray. That leads to the next tray on the menu, or to a
  surprise if there's none. From an iced tray, it leads where it would from the ordinary one.

### Previews and hints

- Shift with an arrow previews as pointing at its button does, and changes nothing in the game. It
  calls off a drag. If a turn is playing out, the preview waits for its end.
- That preview stays until another replaces it, or until Escape, a tilt, undo, redo, restart,
  another tray or a dialog. Those keys end it even when they have nothing else to do.
- A hint gives the first tilt of a shortest way. It says "There's no way" only when that's certain,
  and "I can't see a way from here." if the check gives up. Either way, it says how many tilts to
  undo to reach a way that it can see. That's the nearest, unless 16 or more tangled positions lie
  in between.
- A hint on a homemade tray, or a slow one on ice, first says "Looking for a way…". It's dropped if
  the game moves on.

### The check

- Hints, the editor's verdicts and pars on ice all come from the check, and share its limit.
- It tries all that one tilt can do, then all that two can, and so on. It always goes as far as 8
  tilts. After that it gives up once it has met more than 20,000 different positions, which it
  counts before each further tilt. A lost tray isn't counted, and time plays no part.
- Two positions are the same if each bottle has the same square and is either empty in both or
  sealed with the same fizz, and the same squares have syrup.

### Keeping your place

- Each tray's counted tilts are kept after every tilt, undo, redo and restart. However you come back
  to a tray, it's at once just what those tilts make of its start, even if that's lost. Coming back
  never adds fizz or changes a score.
- Undo then goes back through the kept tilts to the start. What could be redone isn't kept, nor is
  anything from before a restart.
- A tray comes out fresh if it was left served or with no tilts, or if what's kept for it can't be
  read or played to its last tilt. So does one whose tilts the browser had no room for.
- With two tabs on one tray, the later change is kept, and neither tab's game changes. Opening a
  tray isn't a change, and nor is a tilt that isn't counted.

### Addresses

| This address | Opens |
|-|-|
| `?tray=17` | a tray on the menu, from 1 to 24 |
| `?surprise=7` | a surprise, from 1 to 99999 |
| `?special=2027-02-14` | a day's special, from 2000-01-01 up to the player's tomorrow |
| `?own=4x4-C4u0C2-gA1-gD2-sB3` | a homemade tray |
| `?tray=6&ice=1`, in either order | a tray, a surprise or a special on ice |
| the plain one | the last of the 24 that was chosen, from the menu or by Next tray |

- Following a link, Again on ice, Back and Forward don't change what the plain address opens.
- A special is headed "Today's special" while it's that day for the player, and otherwise "Daily
  special".
- A homemade tray's code gives its columns by rows, and then each bottle in number order, by its
  square, its cap (u, r, d or l), its fizz and any coaster's square. Its glasses and then its syrup
  are written last, in reading order, but may come anywhere after the size.
- An address is bad if it names more than one tray, names one twice, or has a bad value. A code is
  bad if it's malformed, has a part twice, breaks a limit or gets no par. `ice` is bad if it isn't
  1, comes twice or comes alone, or if that tray has no iced version. Anything else is ignored.
- A bad address opens what the plain one would, and says "There's no such tray." No address, and
  nothing that's saved, can break the page or set out a tray that has no solution.
- Choosing another tray adds its address to the browser's history. A plain or bad address is
  replaced by that of the tray that it opened, so that Back and a reload find the same tray.
- Copy link copies the tray's whole address, or shows it if the browser refuses. What it says, and
  "There's no such tray.", show even on a tray that's served or lost, in place of the usual message.

### On ice

- Once a tray is served, Again on ice appears beside Next tray if it has an iced version. On ice,
  each bottle that had fizz starts with one level less, and nothing else changes.
- A tray has an iced version just if it has fizz to lose, the check finds a way to serve it without
  that fizz, and it's neither homemade nor on ice already.
- Table for Two, Party of Three, Family Style, Regulars, One for the Road and Last Call can't be
  served on ice, and nor can about a quarter of the surprises and specials. About one surprise or
  special in a hundred is too tangled on ice, but none of the menu's trays is.
- An iced tray's par is the fewest tilts on ice, and it may need no eruption. It has the ordinary
  tray's heading, and the menu doesn't list it.

### Making a tray

- In the menu, Make a tray opens the draft, and Edit a copy replaces it with the start of the tray
  that's out. The first draft is a bare 5 by 5. Editing never changes a game or a score.
- Edit a copy first asks "Replace your draft?", unless the draft is the bare 5 by 5, is the same as
  the copy, or is listed in Your trays. Keep it, or Escape, returns to the menu and changes nothing.
  The browser's Back and Forward count as Keep it.
- A tray has 3 to 6 columns and rows, and up to six sealed bottles, with fizz from 0 to 4. Up to
  three have a coaster, and in number order those are cherry, blueberry and lime. A glass shares its
  square with nothing, and nor do two bottles, two coasters or two lots of syrup share one. An edit
  that breaks a limit is refused, with the reason.
- A new bottle takes the next number, with its cap up and no fizz. Two bottles can swap numbers,
  each keeping its coaster. Removing a bottle removes its coaster and closes the gap in the numbers.
  Shrinking removes what falls off the right or bottom.
- Choose a square, and then use the buttons to add, change, move or remove what's on it. Dragging
  moves a square's top thing. Move takes any of them, and puts it on the next square that's chosen.
- The arrows choose a square. B, G and S add a bottle, a glass and syrup, and a bottle's number puts
  its coaster there. T turns a cap, F changes fizz, M picks up and puts down, and Delete removes. Z
  undoes, Y redoes, and Escape puts back what's held, or else leaves. Tab reaches every button.
- The browser keeps one draft for all of its tabs. Every edit can be undone and redone, even Edit a
  copy, until the page is reloaded or another tab changes the draft.
- After each edit the verdict is the first of these that applies: "Give a bottle a coaster.", "It's
  served already.", "Par 3." (with "It needs no eruption." if a way that short has none), "It can't
  be served." and "It's too tangled to check." A slow check says "Checking…", and holds up no edit.
- Play it and Copy link work only while the draft has a par. Play it counts as choosing that tray.
- Your trays, in the menu, lists each homemade tray that was opened by Play it or given a counted
  tilt. The one that joined last comes first, and playing one again doesn't move it. Remove keeps
  its score and its kept tilts, and another tilt or Play it lists it again.

### On a small screen

- The game, the menu and the editor fit from 320 pixels wide, with a mouse or with touch. Unless
  it's zoomed, the page never slides sideways and nothing is cut off, with animations on or off. So
  the "Order up!" stamp comes down from a size that fits the screen.
- On a phone, a tall tray tips less, and is drawn smaller so that the row with Undo stays in view.
- In a sideways window from 568 wide and 280 high, whatever the game or the editor says is in view
  without scrolling, and clear of the tray. Only the stamp sits on the tray's rim.
- In a small sideways window the tray has the whole height. The words go beside it, under the ticket
  or the editor's controls, which scroll by themselves.

## The code

It's all in site/src, and app.stet puts the page together. A change has to pass
`stet prove --thorough` and `stet test --thorough --scripts`.

| To find | Look in |
|-|-|
| What a turn does | rules/turn, tilt, eruption and tray, which are proved against rules/referee |
| The check | rules/check, with its limit in limit, its claims' words in ways, and its proofs in check_lemmas and sight |
| How trays are made up | rules/invent, which uses rules/survey |
| What a player may make | rules/layout, with its edits in change and its text in code |
| The kinds of tray | menu, specials, homemade and ice/chill, which each make an Order (order.stet) with an id |
| Which tray is out | choose, address_bar, address and ice/offer |
| The game on that tray | play, with game for its rules, and keys, aim and hint for the player's input |
| What's said | words has the sentences, voice has the present one, and advice decides a hint |
| What's saved | progress, scores, kept and yours |
| The animation | show, which follows playback, and sound, which follows cues |
| The views | stage, message, ticket, picker (the menu) and help, with paint/ for every canvas |
| The editor | editor/ |

Each file's tests and styles are beside it. site/style.css names the shared colors, and lays out the
page. The page tests share player.tests, viewport.tests and editor/maker.tests, and the rules' tests
share rules/helpers.tests. fit.tests measures the page on phones, and motion.tests does so with
animations on.

Some things are written twice on purpose, so that one can check the other. Never merge the referee,
rules/ways, the survey or a test's slow model with the code that it checks.

Of Stet's own parts, the page uses the look, icons, dialog, shortcuts, extra/undo and
extra/gestures. It leaves toasts, because a message has to stay under the tray until the next tilt,
and tooltips, because pointing at a tilt button already previews it. The editor leaves
extra/sortable, which puts rows in order and has no squares to leave bare or to stack things on, and
the shortcuts' Sheet, which would take more room than the editor's own controls.
