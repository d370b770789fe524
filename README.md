# Do Not Shake

A puzzle game for the browser. Tilt a waiter's tray of soda bottles, and park the ordered ones on
their coasters, still sealed. Every knock adds fizz, and a full bottle blows its cap, so you spend
the spares to ram the order along and to lay syrup where it has to stop.

There are 24 trays, a special for each day, and any number of made-up surprises. Drag the tray and
let go, or use the arrow keys or buttons. Holding a drag, or pointing at a button, previews the
tilt. Z undoes, Y redoes, R restarts, H gives a hint, M opens the menu and ? shows the rules. Par
earns three stars, and up to two tilts more earns two. Best scores are kept in the browser, but a
tray that's half played isn't.

    stet run --watch    # serves it at http://127.0.0.1:8080
    stet prove
    stet test           # the page tests need Chromium

It's written in Stet, whose pages are experimental. It has only been tried in Chromium.

## The rules

The brief left the details open, and these are the ones that were chosen.

- A tilt slides every bottle until it meets the rim, a glass, another bottle or syrup. Bottles never
  turn, and coasters don't stop them. A tilt that moves nothing isn't counted.
- Each collision adds one level of fizz to each sealed bottle in it. So a bottle that hits the rim
  and is then run into gains two. Resting against something adds nothing.
- Five is full. Once the slides are over, full bottles erupt one at a time, and the next is always
  the full one with the lowest number. A bottle that a ram fills can go ahead of one that's waiting.
- In the preview and as it happens, each full bottle is tagged with the place at which it will really
  erupt in that turn. So "1st" and "3rd" with no "2nd" mean that a ram is about to fill another.
- An erupting bottle shoots away from its cap. A bottle that it hits, even from touching, takes a
  knock and slides on, and may ram another. The empty bottle stays on the tray and still slides.
- An eruption leaves syrup on each square from its first to its last. A bottle that slides or is
  rammed into syrup stops there without a knock, and the next tilt pulls it free. An erupting bottle
  skids across.
- A tray is served when a turn ends with each ordered bottle sealed on its own coaster. It's lost
  if one of them erupts, though that can be undone.

## What's proved

These hold for every tray and every tilt, in calls that return. Nothing proves that there's no panic.

- No bottle is ever off the tray, in a glass, or on another bottle.
- A slide passes through nothing, and what it says stopped it is really there. Only an erupting
  bottle crosses syrup.
- In a tilt's slides, a bottle that stays put gains no fizz unless another has moved up against it.
  Each slide adds exactly one level to the bottles that it knocks, up to full. That claim shares the
  code's definition of a knock, which is only tested.
- Only a full bottle erupts, always the lowest-numbered one, and away from its cap. None erupts
  twice in a turn, no turn reseals one, and a turn always ends, with no bottle left full.
- A tray counts as served exactly when every ordered bottle is sealed and on its coaster.
- A puzzle can't exist without a solution that serves it. That's because the solution is played out
  and checked each time a puzzle is made: at build time for the menu, and in the page for the rest.
- A finished tray can't be tilted, and recording a score never loses or worsens one.

## What's only tested

- Whole turns agree with a separate, plain model in which the bottles move together. That's what
  covers the order of the slides, chains of rams, and where the stripe goes.
- Par is the fewest tilts possible, and every tray but the first needs an eruption. All 24 on the
  menu are searched in full, and so is a sample of the made-up ones. That making one up comes to an
  end is only seen in that sample.
- Following the hints serves a tray, and they find the nearest way back from a dead end.
- The animation starts and ends as the rules say, and the queue that it shows is the real one.
- The page: keys, buttons, drags, touches, undo, the ticket's figures, saved scores, the fit on a
  phone, and sample pixels of the canvas. When each sound is due is tested, but nobody has listened
  to them.

## The code

In site/src, rules/ has the rules, the search and the inventor, with no vars or views. menu.stet has
the trays, as diagrams. play.stet holds the game, which changes at once, and show.stet lets the
screen catch up by way of playback.stet. paint/ draws the canvas, and app.stet puts the page together.

Of Stet's own parts, it uses the look, icons, dialog, shortcuts, extra/undo and extra/gestures. It
leaves toasts, because a message has to stay under the tray until the next tilt, and tooltips,
because pointing at a tilt button already previews it.
