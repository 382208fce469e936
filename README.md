# The Salt Dress

This is a game in a web page. A gown hangs from a crane over a salt lake, and the wind keeps
changing its shape. Whatever you dip under water sets in the pose that it had, so a few well-timed
dips build a sculpture from the hem up. You work toward a commissioned outline, and keep a
glittering portrait.

## Make a first Bell

The page is written in Stet, whose pages are experimental, and it has only been tried in Chromium.
Run this in the project's folder, and open http://127.0.0.1:8080.

    stet run --watch

1. The Bell is already on the crane, with its outline in dashes. The strip under the lake forecasts
   the gusts, and a gold mark on it shows when the Bell's maker dipped.
2. When the advice says "Dip 1 of 2: hold now", hold Space or *Hold to dip*. Let go when it says
   "let go". If you miss the mark, wait for the next, since the wind repeats.
3. When it says "Dip 2 of 2: hold now", hold until all 800 panels are stiff.
4. The portrait opens. Good timing earns three stars, and a caption like "99% likeness, in 2 dips".

To see it done, open http://127.0.0.1:8080/#thermal-252-354-750-980 and press *Watch it made*.
That's a link to such a Bell. It names the wind, and then the ticks at which each dip began and
ended. There are 60 ticks to a second.

## The rules

### What must always hold

1. **Only submerged cloth gains salt, and none is ever lost.** The gown is a mesh of 840 knots and
   800 panels, and a panel is stiff when its four corners have set. Stiff panels keep their shape
   while the rest moves, and their count never falls.
2. **Each commission's outline is that of a gown which recorded dips make in the same wind.**
3. **A half-made gown is taken down only if the player says so,** or leaves or reloads the page,
   which asks nothing about it. The page asks before another commission, another wind, *Dip freely*,
   *Make another*, *Redo from dip* or *Next* takes its place, even during *Watch it made*. A link
   offers *Hang it* instead. That and *Start over* are already a yes, and a gown that's bare or
   finished gives way at once.
4. **A link makes the very gown that it was sent from, and waiting doesn't count against it.** A
   gown fits in a link if it was finished within three minutes of being hung. However long it hung
   bare, it also fits if its last dip ends within two minutes of the start of its first. Any press
   is a dip here, even one that doesn't reach the water, and a redone gown goes on from its
   portrait's clock. A gown that doesn't fit is refused with the reason, and a near copy is never
   sent.
5. **A commission's best likeness never falls, and is one that was earned for it.** It's the highest
   ever earned in this browser, in any tab, whether or not its portrait is still kept. The same goes
   for its best by eye. The six commissions and the callers have bests, and a friend's gown has
   none.
6. **A gown is called "by eye" only if no mark and no maker's dip was shown while it was being
   made.** *Marks* has to be off from when it's hung until it's finished, and *Watch it made* not
   pressed. A friend's gown can qualify, and a free one can't. A redone gown qualifies only if its
   portrait did too, though a replay that's watched between the two isn't help.
7. **A caller's number gives everyone the same commission, for good, and its letter is true.** The
   letter names the gust that the forecast shows as each of the maker's dips begins.
8. **A redone gown's kept part is exactly what its portrait's own dips made,** so repeating the
   other dips at the same moments makes the very same gown. Redoing never changes or removes the
   portrait.
9. **A portrait that has left the gallery never comes back, and no best falls by it,** whatever else
   is waiting to be saved. So on a full device, a portrait that alone holds unsaved stars stays
   until they can be saved, and a saved portrait can't leave its stars to an unsaved one. What's
   waiting is saved within seconds of there being room, with no reload. Until then the browser asks
   before the page is left, and a notice says so unless it's put away with *OK*.
10. **A new portrait's fitting is of the very gown that was scored,** so its likeness is between its
    worst third and its best.
11. **Nothing but a dialog ever covers *Hold to dip*.** In every window, notices are in sight and
    clear of it, of the forecast and of a portrait's *Close*, which is in sight without scrolling.

### Playing

- **The cloth.** Only the skirt billows, since the bodice is boned. The crust is one rigid piece
  that swings on its threads and stays level, even where its patches don't touch. Brine slows the
  cloth, but doesn't buoy or shelter it, or a pose would slump as it set. The crust chimes as it
  grows, a note higher each time, unless the sound is off or the browser doesn't yet allow it.
- **The lake** has a faint ring where the hem will meet the water. The advice is below or beside it,
  and the heading keeps off the gown. On a phone, notices lie over the top of the lake, or go below
  the controls when those are scrolled up. A phone on its side gives the lake its full height.
- **Jobs.** There are six commissions and 999 callers, and *Next* leads through them in that order.
  *Dip freely* has five winds and no outline. *Watch it made* plays a commission's recording while
  your own gown waits.
- **The question** about a half-made gown ends a dip that's under way, and the wind waits for the
  answer. Enter answers it, and Space doesn't. *Keep it*, or Escape, leaves everything as it was.
- **Marks** hides or shows the gold marks. Going to a caller turns it off, and a new gown for the
  same caller, redone or not, leaves it as it is. While it's off, a caller's gusts stand in the
  advice's place until the gown is finished. The six and friends' gowns share a setting of their
  own.
- **Likeness** is the area that your gown and the outline share, as a part of all that either
  covers, with their hems together and rounded down. Each row of an outline runs from the leftmost
  cloth at that height to the rightmost. 70% earns one star, 85% two and 93% three.
- **Portraits.** Each finished gown is kept in this browser's gallery, which only the device limits.
  It can be downloaded, or sent as a link that a friend opens as a commission. It's removed only
  after a yes, and if the browser refuses, it stays and a notice says so.
- **The fitting** lays the outline over a portrait, and marks the cloth that's outside it and the
  cloth that's missing. It gives the likeness of the hem, the middle and the top. Those are equal
  thirds of the outline's height, and cloth above or below goes with the nearest. It names the
  worst, or the lowest of those that tie, unless all three reach 93%. Downloads and thumbnails never
  show it.
- **Redo from dip** offers each of a portrait's dips but the first, with the last chosen, unless the
  gown is too long for a link. While the earlier dips are played out of sight, with no chimes, the
  button is dimmed and the portrait stays on show. Closing it calls the redo off. The new gown is
  for the same job, and the cloth, the crane, the wind and the marks go on from the moment at which
  the last kept dip was let go. A press in that very tick begins a tick later, so that it's a new
  dip. The gown gets its own portrait and stars, counts the kept dips in its caption, and can be
  redone in turn. *Start over* still hangs a bare gown.
- **Callers.** The *Callers* button lists those that have been finished, and offers the lowest that
  hasn't. Loading the page at `#caller-12` hangs that one, and a bad number only gets a notice.
  Callers 1 to 5 have the Thermal, Crosswind, Bellows, Mistral and Tempest, and so on round. Those
  five take two dips, 6 to 15 take three, and the rest three to five. Each dip adds at least 40
  stiff panels, and the maker finishes within 45 seconds, a little before the last mark ends. No two
  of the first 30 are 93% alike. Every rule of the six commissions holds for callers too.

### What earlier versions saved

All of it still opens, and its captions, stars and bests are never scored again. It has these
limits.

- A portrait from before gowns were called by eye never qualifies.
- A portrait that kept no outline has its fitting measured afresh from its rounded knots. That's
  seldom over three points from its caption, though a ragged hem has been seen to make it eight.
- A portrait whose long wait was recorded can be too long for a link with under two minutes of
  dipping. So can a redo of one that hung bare for over a minute, since it keeps that wait. These
  are the only exceptions to rule 4.
- Chromium can take over a minute to count the room that's made by removing an earlier version's
  portrait. A new portrait's room is free at once.

### Known bugs

- Going to the same link or caller's address again in the same tab does nothing until a reload.
- A slow redo can start behind "Remove this portrait for good?".
- A finger that's still down as the portrait opens can press the button that comes under it, as was
  seen with emulated touch.
- Two bands that set in the same tick ring one chime.

## What is proved, and what is only tested

    stet prove                  # proves the claims
    stet test                   # runs the tests, which need Chromium and take some 20 minutes
    stet run slow/callers.stet  # plays all 999 callers, which takes some minutes

The proofs are about the game's rules, and mostly stop short of the page. That the page gives each
rule the right gown, job or portrait, and then shows or saves its answer, is only tested. If the
cloth ever flew apart, that tick would stop with an error, and the proofs don't cover such a tick.
No test has seen it happen.

- **Salt.** Rule 1 is proved whatever the wind and the button do. So is that every submerged knot
  gains salt until it has set, and that setting moves no knot. A gown starts bare or with its kept
  dips, stays in its wind, and is blown once in each tick by that tick's air. How the cloth, the
  crane and the winds move is only tested, and so is their keeping pace at 10, 60 and 144 frames a
  second.
- **Commissions.** Rule 2 is proved, and so is that a recording is refused only if it leaves the
  gown unfinished. A score is the likeness to that outline, even before the outline is on show.
  Likeness follows its formula, and is 100 only for outlines that cover just the same. Measuring the
  outlines is only tested, and so is the forecast.
- **Taking a gown down.** It's proved that a gown is half-made just when it has some salt and some
  knot hasn't set. Only *Start over*, *Hang it*, a link and the code that asks can hang a new one,
  and a link does so only after a check has found no half-made gown. The check itself is only
  tested, and so is that the page does ask and heeds the answer.
- **Links.** It's proved that a gown is dipped whenever the button is held, until it's finished,
  except in a redo's first tick. Its recording holds just those ticks, and leaves out only whole
  rounds of the wind before the first dip. It fits in a link just when it ends within three minutes,
  and reads back the same. The times in rule 4 follow, but for earlier versions' portraits.
  Replaying it makes the very gown, redone or not, *if* the last knot set within a second of letting
  go. That it always does is only tested, and so is that leaving a round out moves nothing far
  enough to see. That it loses no salt is checked each time.
- **Bests.** It's proved that each is the highest among its job's portraits and saved scores, and
  that the scores to save are just the bests. No two different scores have the same name, so one
  can't replace another. That a best outlasts its portrait, a reload, a second tab and a full device
  is only tested, and so is opening what earlier versions saved.
- **Help.** It's proved that a gown is by eye just if it meets rule 6, that only a new gown has a
  fresh chance, and that *Marks* is set for each job as described. The next mark is never one that
  has gone by, and after one is followed, the next is for a later dip if there is one. It's only
  tested that the page draws no other help, that it tells when a mark was followed, that following
  the marks earns three stars, and that they lead a player who has strayed to a finished gown.
- **Callers.** It's proved that each takes the stated number of dips, that its letter is written
  from the gusts that are forecast, and that the one on offer is the lowest with no best. It's only
  tested that all 999 keep their recordings and have the right words in their letters, and that the
  first 30 are unalike. The panels and the seconds are tested for those and others at random, and
  slow/callers.stet checks them for all. It also checks that each earns three stars by the marks or
  a round later, two if it's a blink late, and at most one in the wrong gusts.
- **Redoing.** It's proved that the right dips are offered, that a redo begins as its portrait's
  recording replayed, that those dips never change, and that repeating the others makes the whole
  recording's gown. The button never reaches the code that keeps or removes a portrait. It's only
  tested that a redo has the very cloth and crane that the player had, leaves its portrait as it
  was, and can be called off.
- **Removing.** It's proved that a portrait is found to hold a best alone just when no other
  portrait or saved score earned as much for its job, and by eye if it was by eye. Only the code
  behind *Remove from gallery* can reach the code that removes one. The rest of rule 9 is only
  tested, partly by comparing drawn sessions on a full device with a plain model.
- **Portraits.** Rule 10 is proved, and so is that the thirds are equal to the nearest row and the
  right one is named. A new portrait holds its gown's recording, and its knots to within a
  millimeter. A label has its own portrait's title, and then its stars and caption. Each third's
  likeness and each label's words are only tested, and so is that the outline outlasts a reload.

Nothing is proved about what's drawn or heard. The lake, the portrait, its fitting, its thumbnail
and its download are read back and compared with a plain model of the gown. Rule 11 and the layout
are tested in windows from a small phone's to a large monitor's. The page's controls, figures and
lists are tested too, and so is the order of the chimes. Six `tested claim`s about the page's state
are checked after each event of every page test.

The scenery and the shading were only looked at, and no test hears how a chime sounds. A portrait's
outlasting a killed browser was only tried by hand, and so was making room under a real quota.

## Where things are

The code is in site/src, the styles are in site/style.css, and `stet release` writes the site to
site/dist.

| Part | Files |
|-|-|
| The rules | `gown` has the rules of salt, `sitting` plays a tick, and `attempt` is the player's own sitting. `recording`, `commission` and `silhouette` make and score commissions. |
| The simulation | `pattern`, `wind`, `crane` and `cloth` move the silk, but can only propose a move to the gown. |
| The game | `orders`, `callers`, `letters` and `job` say what's to be made. `guide` and `aids` give help. `portrait`, `fitting`, `redo` and `scores` are about a finished gown, and `link` has a link's form and its limits. |
| The state | `studio` has what's on the crane, `grips` what holds the button, and `dialogs` what's open. `book` makes commissions ready in a worker, by `playback`. `sharing` sends and opens links, and `chimes` rings. |
| What's saved | `album` keeps portraits and `bests` keeps scores, each on a `shelf`. `old_album` reads the earliest version's one text. `safekeeping` guards removals and unsaved work. |
| The views | `app` holds `stage`, `dock`, `forecast`, `panel`, `gallery` and `notice_board`, with `viewer` for a portrait and `roll` for the list of callers. |
| The drawing | `facets` lights the gown, and paint/ puts it on a 2D canvas. |
| The claims | They're beside their code, and proofs/ has those about a whole sitting or a whole fitting. |
| The tests | A .tests file beside a module tests its rules with no browser. Those in page_tests/ open the page, and are named for what the player sees. app.tests clicks through all of it at random. test_helpers/ has what they share, with `shadow` as the pictures' model. The ports `book.Delay`, `chimes.Speaker` and `brush.Scribe` let a test slow the worker, count the chimes and read a label. |

Know these before you change it.

- A link holds dips and not a shape, so a change to the cloth or the winds changes what old links
  make, and old_links.tests fails to say so. Portraits hold their shapes, and don't change.
- A caller's dips are drawn from its number, and kept_takes.txt says which draw each one has.
  Neither may change, even if another draw would be fair too, and callers.tests fails if one does.
- Until its first dip, a gown plays the wind's second round over and over. That keeps its recording
  short, and still just what was played.
- A redo's kept dips are played in a worker, but not as Wasm, which can't hand back a sitting. That
  takes under a second for a quick gown, and about five for the longest.
- The page uses Stet's look, icons, dialogs, toasts and data table. It leaves out widgets/shortcuts,
  because the only key here has to be held and let go. The dip to redo from is chosen in the
  browser's own select, since its options are plain numbers.
