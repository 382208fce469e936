# The Salt Dress

A gown hangs from a crane over a salt lake, and the wind keeps changing its shape. Hold the button,
or Space, to dip it. Whatever is under water sets in the pose that it had, so a few well-timed dips
build a sculpture from the hem up.

- **Commissions.** Fill the dashed outline of a bell, a tulip, a wave or one of three others. The
  strip under the lake shows the gusts that are coming, and gold marks show when the outline's maker
  dipped. The wind repeats, so a missed moment comes again. *Marks* hides that help, and *Watch it
  made* plays the recording while your own gown waits.
- **Callers** bring 999 more commissions, each with a letter that names the gusts to dip in. The
  *Callers* button lists those that have been finished, and offers the lowest that hasn't. An
  address that ends in `#caller-12` opens that one.
- **By eye.** A gown that's made with no marks and no replay says so, and has a best likeness of its
  own.
- **The lake** has a faint ring where the hem will meet the water. The advice is below or beside the
  lake, and never over it, and the heading keeps off the gown.
- **Notices** and offers are in sight in every window, and clear of *Hold to dip*, the forecast and
  a portrait's *Close*. Nothing but a dialog ever covers *Hold to dip*. On a phone they lie over the
  top of the lake, or go below the dock when that's scrolled up.
- **Likeness** is the area that your gown and the outline share, as a part of all that either
  covers, with their hems together. Each row of an outline runs from the leftmost cloth at that
  height to the rightmost. 70% earns one star, 85% two and 93% three. A caption, stars or a best
  that an earlier version saved are never scored again.
- **The fitting** lays the outline over a portrait, and marks the cloth that's outside it and the
  cloth that's missing. It gives the likeness of the hem, the middle and the top, and names the
  worst.
- **Portraits.** Each finished gown is kept in this browser's gallery, and can be downloaded. It
  can also be sent as a link, which a friend opens as a commission. If the friend has a half-made
  gown, the page asks before replacing it.
- **Redo from dip,** on a portrait, hangs a new gown that already has the dips before the chosen
  one, so a good hem needn't be made twice.
- **Dip freely** has five winds and no outline.

It's written in Stet, whose pages are experimental, and it has only been tried in Chromium.

    stet run --watch            # serves it at http://127.0.0.1:8080
    stet prove                  # proves the claims
    stet test                   # runs the tests, of which the page's need Chromium
    stet run slow/callers.stet  # plays all 999 callers, which takes some minutes
    stet release                # writes the site to site/dist

## What the player keeps

1. **A half-made gown is taken down only if the player says so,** or leaves or reloads the page. A
   reload loses it with no question. The page asks before another commission, another wind, *Dip
   freely*, *Make another*, *Redo from dip* or *Next* takes its place, even while it's waiting
   during *Watch it made*. While the page asks, the wind waits and nothing dips. No, or Escape,
   leaves everything as it was. A gown that's finished, or has no salt on it yet, gives way at once.
   *Start over* and a link's *Hang it* are already a yes.
2. **A link makes the very gown that it was sent from, and waiting doesn't count against it.**
   However long a gown hung bare, it fits if its last dip ends within two minutes of the start of
   its first. So does any gown that was finished within three minutes of being hung. A redone gown
   goes on from its portrait's clock, so the time of its kept dips counts toward both.
3. **A commission's best likeness never falls, and is one that was earned for it.** It's the highest
   ever earned in this browser, in any tab, whether or not its portrait is still kept. The same goes
   for its best by eye, among the gowns that were made by eye.
4. **A gown is called "by eye" only if no mark and no maker's dip was shown while it was being
   made.** *Marks* has to be off from when it's hung until it's finished, and *Watch it made* not
   pressed. Free gowns, and portraits from earlier versions, never qualify. Kept dips are part of
   the making, so a redone gown qualifies only if its portrait did too.
5. **A caller's number gives everyone the same commission, for good, and its letter is true.** The
   letter names the gust that the forecast shows as each of the maker's dips begins.
6. **A redone gown's kept part is exactly what its portrait's own dips made,** so repeating the
   other dips at the same moments makes the very same gown. Redoing never changes or removes the
   portrait.
7. **A portrait that has left the gallery never comes back, and no best falls by it,** whatever else
   is waiting to be saved. What's waiting is saved within seconds of there being room, with no
   reload. Until then a notice says so, and the browser asks before the page is left.

These follow from those rules:

- Any press counts as a dip for a link's two minutes, even one that doesn't reach the water.
- A near copy is never sent. So a portrait that an earlier version saved after a long look is
  refused, and the notice says why.
- An earlier version's portrait that hung bare for over a minute can be redone, and the new gown
  keeps that wait. So it can be too long for a link with less than two minutes of dipping, which is
  the one exception to rule 2.
- A replay that's watched between a portrait and its redo isn't help.
- A question ends a dip that's under way. Space doesn't answer it, though Enter does.
- On a full device, a portrait that alone holds unsaved stars can't be removed until they can be
  saved. A saved portrait can't leave its stars to an unsaved one, which a reload would lose.
- If the browser itself refuses a removal, the portrait stays in the gallery, and a notice says so.

## Callers, and the fitting

- Callers 1 to 5 have the Thermal, Crosswind, Bellows, Mistral and Tempest, and so on round. Those
  five take two dips, 6 to 15 take three, and the rest three to five. Each dip adds at least 40
  stiff panels, and the maker finishes within 45 seconds.
- No two of the first 30 are 93% alike. Every rule of the six commissions holds for callers too.
- Going to a caller turns *Marks* off, and a new gown for the same caller leaves it as it is. The
  six and friends' gowns share a setting of their own. While it's off, the letter's gusts stand in
  the advice's place, until the gown is finished.
- *Next* leads from the Wave to Caller 1, and on to 999. An address with a bad number gets a notice,
  and changes nothing.
- A friend's gown can be made by eye, and has a fitting, but no best is kept for it.
- The fitting's hem, middle and top are equal thirds of the outline's height, and cloth above or
  below goes with the nearest. It names the worst, or the lowest of those that tie, unless all three
  reach 93%. Downloads and thumbnails never show it.
- A fitting's thirds, marks and finding are those of the very gown that was scored, since a portrait
  keeps that outline. So a new portrait's likeness is between its worst third and its best.
- A portrait that an earlier version saved has no outline, so its fitting is measured afresh from
  its rounded knots, and may be some points from its caption. It's seldom over three, though a
  ragged hem has been seen to make it eight.

## Redoing a gown

- Any portrait offers each of its dips but the first, with the last chosen, unless it's too long to
  send as a link.
- The new gown is for the same commission or free wind. The cloth, the crane and the wind go on from
  the moment at which the last kept dip was let go, and the kept dips ring no chimes.
- *Marks* is set as it is by *Make another*, and the marks lead on from the kept dips.
- The finished gown has its own portrait and stars, and can be redone in turn. Its caption counts
  the kept dips. *Start over* still hangs a bare gown.
- A press in a redone gown's very first tick begins a tick later, so that it's a new dip and doesn't
  lengthen a kept one.
- The portrait stays on show while its dips are played out of sight. Closing it calls the redo off.
  Only meanwhile is *Redo from dip* dimmed.
- A portrait's *Close* is in sight without scrolling, in every window.

## The rules

The gown is a mesh of 840 knots and 800 panels. Salt gathers on knots, and a panel is stiff when its
four corners have set.

The proofs are about the game's rules, and mostly stop short of the page. That the page gives each
rule the right gown, job or portrait, and then shows or saves its answer, is only tested. So is how
the cloth, the crane and the winds move. If the cloth ever flew apart, that tick would stop with an
error, and the proofs don't cover such a tick. No test has seen it happen.

**Proved about salt,** whatever the wind and the button do:

- Only knots that are below the waterline gain salt, and each of those does gain it until it has
  set.
- For as long as a gown hangs, no knot loses salt, a stiff panel stays stiff, and their count never
  falls.
- Knots that have set stay exactly as far apart as they were, in each direction, so stiff panels
  keep their shape. Setting doesn't move a knot.
- A gown starts bare, or with a redo's kept dips, and stays in the wind that it was hung in. The
  cloth is blown once in each tick, by that tick's air.

**Proved about recordings, links and redoing:**

- A gown's recording holds just the ticks in which it was dipped. It's dipped whenever the button is
  held, until it's finished, except in the first tick of a redo.
- A recording leaves out only whole rounds of the wind, and only before the first dip. That no salt
  is lost with them is checked each time.
- A gown fits in a link just when its recording ends within three minutes, and the link reads back
  as the same wind and dips.
- So a gown fits if it was finished within three minutes of being hung, or if its dips took two
  minutes or less after any wait. A redone gown's times include its portrait's. The two minutes
  aren't promised for a redo of an earlier version's portrait that waited over a minute.
- Replaying a link makes the very gown that it was sent from, redone or not, *if* the last knot set
  within a second of letting go. That it always does is only tested.
- Any dip but the first can be redone from, unless the gown is too long for a link.
- A redo begins as the portrait's recording, replayed to the end of the dip before the chosen one.
  Those kept dips never change, and repeating the others makes the very gown that the whole
  recording does.
- *Redo from dip* never uses the code that keeps a new portrait, or the code behind *Remove from
  gallery*. That it leaves its portrait as it was is only tested.

**Proved about commissions and scores:**

- A commission's outline is that of the finished gown which its recorded dips make, and the job's
  wind is the one that they were recorded in. A recording is refused only if it leaves the gown
  unfinished.
- A gown's score is its likeness to that outline, even if the outline isn't on show yet.
- Likeness is the area that two outlines share, as a part of all that either covers, rounded down.
  It's 100 only when they cover just the same. Measuring the outlines is only tested.
- The best likeness of a caller, or of one of the six, is the highest among its own portraits and
  saved scores. Its best by eye is the highest of those that are by eye. No two different scores
  are saved under the same name, so one can't replace another.
- A portrait is found to hold a best alone just when none of the other portraits or saved scores
  earned as much for its job, and by eye if it was by eye. Telling the rule which of those are on
  the disk, and heeding its answer, are only tested.
- The caller that's offered is the lowest that has no best likeness.
- Callers 1 to 5 take two dips, 6 to 15 three, and the rest three to five. A letter is written from
  the gusts that are forecast as each dip begins. Its words are only tested.
- The fitting's thirds are equal, to the nearest row of the outline. It names the worst, or the
  lowest of those that tie, and none just when all three reach 93%. Each third's likeness is only
  tested.
- A new portrait's fitting has the very outline that was scored, and its likeness is between its
  worst third and its best. That the outline outlasts a reload is only tested.
- A new portrait holds its gown's recording, and its knots to within a millimeter.
- A label has two lines: its own portrait's title, and then its stars and caption. Their wording is
  only tested.

**Proved about help:**

- The next mark is never one that has gone by. After a mark is followed, the next is for a later
  dip, if there is one. Telling that a mark was followed is only tested.
- A commission's gown is by eye just if the marks were off when it was hung, and neither they nor
  the maker's replay have been on since. A redo also needs a portrait that was by eye, and a free
  gown never is. Only hanging a new gown gives a fresh chance. That the page draws no other help is
  only tested.
- Going to another caller turns the marks off, and a new gown for the same caller leaves them as
  they are. Pressing *Marks* for a caller doesn't change them for the other jobs. Telling the rule
  which job came before is only tested.

**Proved about taking a gown down:**

- A gown is half-made just when it has some salt and some knot hasn't set.
- A new gown is hung only by *Start over*, *Hang it*, a link, or the code that asks first. That this
  code does ask, and heeds the answer, is only tested.
- A link hangs its gown unasked only after the page has checked for a half-made one and found none.
  The check itself, and the offer of *Hang it*, are only tested.

**Only tested:**

- The soft cloth goes on moving, a crust is heavier and swings less, and the hem sets quickly in the
  pose that it had.
- An outline takes in all of its gown's cloth at each row, in the six commissions and in gowns that
  are drawn at random.
- Salting stops within half a second of letting go, and a gown that's finished on its way out still
  makes a link that works.
- When a waiting gown goes back a round, no knot jumps by a fifth of a millimeter, and the forecast,
  the marks and the breeze don't jump at all.
- Six links, which take in every wind, make exactly the gowns that they always have.
- All 999 callers keep their recordings and their winds, and their letters name the right gusts.
- In the first 30 callers, and in others that are drawn at random, each dip adds 40 stiff panels and
  the maker is done in 45 seconds. No two of the 30 are 93% alike.
- slow/callers.stet checks the panels and the seconds for all 999. It also checks that each earns
  three stars by the marks or a round later, two if it's a blink late, and at most one in the wrong
  gusts.
- Following the marks earns three stars in the six commissions, the first 30 callers, and friends'
  gowns that are drawn at random. A player who has strayed from the marks is still led to a finished
  gown. They lead on from any of the six makers' dips to three stars.
- A redo has the very cloth and crane that the player had as the last kept dip was let go, and
  leaves its portrait as it was. It rings no chimes for its kept dips, and a slow one is called off
  if its portrait is closed.
- The wind keeps its pace, and the same dips make the same gown, at 10, 60 and 144 frames a second.
  The forecast shows each gust when it blows.
- The page hangs each gown in its job's wind, and gives each job its own commission. A portrait
  that's on show is in the gallery, each best likeness has been handed over to be saved, and a gown
  that's being made by eye has no guide. Those are `tested claim`s, which are checked after each
  event of every page test.
- No button on any screen, but for *Start over* and *Hang it*, takes salt away without a yes.
- A best likeness, overall or by eye, outlasts its portrait, a worse gown, a reload, a second tab
  and a full device. The last version's portraits and scores still open.
- On a full device, removals last, only a portrait that alone holds a best is refused, and what's
  waiting is saved once there's room. Drawn sessions are compared with a plain model of that.
- The pictures, which are read back on a grid and compared with a plain model of the gown: where it
  hangs through a dip, that the outline stands on its hem, that the ring is below it, and that the
  portrait, its thumbnail and its download show the gown that was made. The download glitters.
  The fitting marks the right cloth, and stays out of the download and the thumbnail.
- The words of the label on a portrait, its thumbnail and its download.
- The gown and the controls are in sight in windows from a small phone's to a large monitor's, and
  nothing in the dock covers the lake. A phone on its side gives the lake its full height. The
  heading keeps off a raised gown in every wind. A portrait's *Close* is in sight in all of those
  windows, with the fitting on or off.
- In all of those windows, scrolled or not, a pile of five notices is in sight, and keeps off *Hold
  to dip*, the forecast and a portrait's *Close*.
- Each band asks for one chime, higher than the last, unless the sound is off or not yet allowed.
- The page's controls and figures, the gallery, the list of callers, and opening and copying links.
  A portrait is removed only after a yes.

The scenery and the shading were only checked by eye, and no test hears how a chime sounds. That a
portrait outlasts a killed browser was only tried by hand, and so was making room under a real
quota.

## Choices that the brief left open

The owner has confirmed that the cloth is as it was meant.

- The crust is one rigid piece that swings on its threads and stays level, even where its patches
  don't touch.
- Brine slows the cloth, but doesn't buoy it or shelter it. Otherwise a pose would slump as it set.
- The bodice is boned, so only the skirt billows.
- A link holds dips and not a shape, so a change to the cloth or the winds changes what old links
  make, and old_links.tests fails to say so. Portraits hold their shapes, and don't change.
- A caller's dips are drawn from its number, in whole ticks. Not every draw makes a fair commission,
  so kept_takes.txt says which one each caller has. Neither may change, even if another draw would
  be fair too, and callers.tests fails if one does. The last dip's mark runs a little past the
  moment at which the gown is finished.
- Until its first dip, a gown plays the wind's second round over and over. So its recording has
  under two rounds of waiting, and is just what was played.
- A redo's kept dips are played in a worker, but not as Wasm, which can't hand back a sitting. That
  takes under a second for a quick gown, and about five for the longest.
- Each portrait is a record of its own, so the gallery is limited only by the device. Those that an
  earlier version saved in one text are still read from there.
- The browser decides when a removal has made room. In Chromium that's at once for a portrait that
  this version saved, but can take over a minute for an earlier version's.

## The code

It's all in site/src, but for the slow check of the callers.

| Part | Files |
|-|-|
| The rules | `gown` has the rules of salt, and `sitting` plays a tick. `attempt` is the player's own sitting. `recording`, `commission` and `silhouette` make and score commissions |
| The simulation | `pattern`, `wind`, `crane` and `cloth`, which can only propose a move to the gown |
| The game | `orders`, `callers`, `letters`, `job`, `guide`, `aids`, `portrait`, `fitting`, `redo`, `scores` and `link` |
| The state | `studio`, `book` and `album`, which saves through `shelf`. Recordings are played in a worker, as Wasm, by `playback` |
| The views | `app`, `stage`, `dock`, `forecast`, `panel`, `viewer`, `gallery`, `notice_board`, and `roll`, which lists the callers |
| The drawing | `facets` lights the gown, and paint/ puts it on a 2D canvas |
| The checks | Claims are beside their code, and proofs/ has those about a whole sitting or a whole fitting. The picture tests use `shadow` as their model, and `png_file` to read a download. The ports `book.Delay`, `chimes.Speaker` and `brush.Scribe` let a test slow the worker, count the chimes and read a label |

The page uses Stet's look, icons, dialogs, toasts and data table. It leaves out widgets/shortcuts, which runs a
command when a key is pressed, because the only key here has to be held and let go. The dip to redo
from is chosen in the browser's own select, since its options are plain numbers.
