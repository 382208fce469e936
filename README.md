# The Salt Dress

A gown hangs from a crane over a salt lake, and the wind keeps changing its shape. Hold the button,
or Space, to dip it. Whatever is under water sets in the pose that it had, so a few well-timed dips
build a sculpture from the hem up.

- **Commissions.** Fill the dashed outline of a bell, a tulip, a wave or one of three others. The
  strip under the lake shows the gusts that are coming, and gold marks show when the outline's maker
  dipped. The wind repeats, so a missed moment comes again. *Marks* hides that help, and *Watch it
  made* plays the recording while your own gown waits.
- **Likeness** is the area that your gown and the outline share, as a part of all that either
  covers, with their hems together. 70% earns one star, 85% two and 93% three.
- **Portraits.** Each finished gown is kept in this browser's gallery, and can be downloaded. If it
  took under three minutes, it can also be sent as a link, which a friend opens as a commission.
- **Dip freely** has five winds and no outline.

It's written in Stet, whose pages are experimental, and it has only been tried in Chromium.

    stet run --watch    # serves it at http://127.0.0.1:8080
    stet prove          # proves the claims
    stet test           # runs the tests, of which the page's need Chromium
    stet release        # writes the site to site/dist

## The rules

The gown is a mesh of 840 knots and 800 panels. Salt gathers on knots, and a panel is stiff when its
four corners have set.

**Proved,** for every tick that runs to its end, whatever the wind and the button do:

- Only knots that are below the waterline gain salt, and each of those does gain it until it has set.
- No knot loses salt, and the count of stiff panels never falls. Starting over hangs a new gown.
- Knots that have set stay exactly as far apart as they were, in each direction, so stiff panels
  keep their shape. Setting doesn't move a knot.

**Also proved:**

- A commission's outline is that of the finished gown which its recorded dips make when they're
  replayed. A recording is refused only if its replay leaves the gown unfinished.
- The wind that's named for a job is the one that its commission was recorded in.
- Likeness is from 0 to 100, and it's 100 only when the two outlines cover just the same.

**Only tested:**

- The soft cloth goes on moving, and more crust makes it swing less.
- Replaying a player's dips makes the very same gown, and following the marks earns three stars in
  every commission.
- Which panels count as stiff, how an outline is measured, and the value of a likeness below 100.
- The page: that it hangs the right gown in the right wind, its controls and figures, the gallery,
  the links, and a few pixels of the lake.

The rest of the drawing, including the portraits, was checked by eye. No test hears the chimes.

## Choices that the brief left open

- The crust is one rigid piece that swings on its threads and stays level.
- Brine slows the cloth, but doesn't buoy it or shelter it. Otherwise a pose would slump as it set.
- The bodice is boned, so only the skirt billows.
- A link holds dips and not a shape, so a change to the cloth or the winds changes what old links
  make. Portraits hold their shapes, and don't change.

## The code

It's all in site/src.

| Part | Files |
|-|-|
| The rules | `gown` has the rules of salt, and `sitting` plays a tick. `recording`, `commission` and `silhouette` make and score commissions |
| The simulation | `pattern`, `wind`, `crane` and `cloth`, which can only propose a move to the gown |
| The game | `orders`, `job`, `guide`, `portrait` and `link` |
| The state | `studio`, `book` and `album`. Recordings are played in a worker, as Wasm, by `playback` |
| The views | `app`, `stage`, `dock`, `forecast`, `panel`, `viewer` and `gallery` |
| The drawing | `facets` lights the gown, and paint/ puts it on a 2D canvas |

The page uses Stet's look, icons, dialogs and toasts. It leaves out widgets/shortcuts, which runs a
command when a key is pressed, because the only key here has to be held and let go.
