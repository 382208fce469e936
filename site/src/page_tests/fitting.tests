// The fitting, as the page shows it.
import json
import test_tabs { BrowserTab, TestColor, css, wait }
import ../gown { Knot }
import ../job { Job }
import ../orders { Order, recording_of }
import ../portrait { Portrait, portrait_of }
import ../sitting { replay }
import ../test_helpers/samples { portrait_for, stand_in }
import ../test_helpers/shadow { Shadow, Spot, grid, seen_at }
import ../test_helpers/steps {
  bests, caption, download_picture, make_by_ticks, open_page, open_portrait, show_portrait,
  toggle_fitting,
}
import ../vector { Point }

with test_tabs

fn findings(tab: BrowserTab) -> Text {
  tab.texts(css(".thirds dt, .thirds dd, .finding")).join(" ")
}

test "the fitting gives the likeness of each third, names the worst, and has a key" {
  set_time_limit(180s)
  for (portrait, words) in [
    (
      portrait_for(:bell, [(30, 120), (150, 417)]),
      "Hem 54% Middle 71% Top 60% The hem fits worst.",
    ),
    (
      portrait_for(:wave, [(265, 365), (435, 545), (765, 885), (945, 1077)]),
      "Hem 91% Middle 89% Top 75% The top fits worst.",
    ),
  ] {
    tab = open_portrait(portrait)
    toggle_fitting(tab)
    expect findings(tab) == words
    expect tab.texts(css(".key li")) == ["Cloth outside the outline", "Cloth that's missing"]
    toggle_fitting(tab)
    expect findings(tab) == "" and tab.count(css(".key")) == 0
    tab.close()
  }
}

test "a Bell from before there were fittings has one and isn't by eye, and a free gown has none" {
  set_time_limit(120s)
  tab = open_portrait(stand_in(:free(:thermal), none))
  expect tab.count(css("#portrait")) == 1 and not tab.is_visible("Fitting")
  tab.click("Close")

  bell = Portrait { ..portrait_for(:bell, [(252, 354), (750, 980)]), outline: none }
  saved = json.encode(bell).replace(`,"is_by_eye":false`, "")
  expect not saved.contains("eye") and not saved.contains("outline")
  tab.store_file("salt-dress-portraits/old", saved.bytes)
  wait(100ms)
  tab.click("The Bell: 99% likeness, in 2 dips")
  toggle_fitting(tab)
  expect findings(tab) == "Hem 99% Middle 99% Top 99% It fits well all over."
  expect caption(tab) == "99% likeness, in 2 dips"
  expect tab.texts(css(".best.earned, .best-by-eye")) == ["★★★ 99%"]
}

test "a Tulip that an earlier version scored higher keeps its caption and its best" {
  set_time_limit(180s)
  dips = [(306, 336), (414, 834)]
  tab = open_portrait(Portrait { ..portrait_for(:tulip, dips), likeness: 62, outline: none })
  toggle_fitting(tab)
  expect caption(tab) == "62% likeness, in 2 dips"
  expect findings(tab) == "Hem 48% Middle 66% Top 63% The hem fits worst."

  tab.click("Make another")
  make_by_ticks(tab, dips)
  expect caption(tab) == "57% likeness, in 2 dips" and bests(tab)[1] == "☆☆☆ 62%"
}

test "a two-star Queen's fitting is of the gown that was scored, and so it is after a reload" {
  set_time_limit(400s)
  tab = open_page(frame_rate: 60)
  tab.click("The Queen")
  make_by_ticks(tab, [(269, 329), (430, 517), (608, 699), (780, 847), (939, 1059)])
  words = "Hem 89% Middle 96% Top 96% The hem fits worst."
  toggle_fitting(tab)
  expect findings(tab) == words

  tab.reload()
  show_portrait(tab, "The Queen: 92% likeness, in 5 dips")
  toggle_fitting(tab)
  expect findings(tab) == words
}

test "a caller's portrait and a friend's are fitted to their own outlines" {
  set_time_limit(120s)
  for job in [Job.caller(12), :sent(recording_of(:comet))] {
    made = replay(job.recording() else panic("it has no dips"))
    tab = open_portrait(portrait_of(made, job, 99, Moment.epoch()))
    toggle_fitting(tab)
    expect tab.texts(css(".finding")) == ["It fits well all over."]
    tab.close()
  }
}

type Paint = missing | outside | plain

// Neither salt nor velvet is as blue as the one mark, or as orange as the other and its stripes.
fn paint_of(color: TestColor) -> Paint {
  if color.b > 190 and color.r < 100 { return :missing }
  if color.r > 110 and color.r > 2 * color.b and color.g > color.b { :outside } else { :plain }
}

fn hem_of(knots: [Knot]) -> (Int, Int) {
  (knots[800..].sum(knot => knot.place.x) / 40, knots[800..].sum(knot => knot.place.y) / 40)
}

// A gown as it's seen from straight ahead, with the middle of its hem moved to a place.
fn flattened(knots: [Knot], hem: (Int, Int)) -> List<Knot> {
  (x, y) = hem_of(knots)
  knots.map(knot => Knot {
    place: Point { x: knot.place.x - x + hem.0, y: knot.place.y - y + hem.1 },
  })
}

// Checks each mark against the two gowns' shadows, and returns the marks that were found. Both fit
// in 780 by 810 with 30 cm for the hanger, in the middle of the picture and down to 920. It looks
// at pixels `step` apart, below the height `from`.
fn marks_on(
  tab: BrowserTab,
  portrait: Portrait,
  order: Order,
  step: F64 = 40.0,
  from: F64 = 60.0,
) -> List<Paint> {
  hem = hem_of(portrait.knots())
  made = flattened(portrait.knots(), hem)
  wanted = flattened(replay(recording_of(order)).gown.knots, hem)
  seen = (made + wanted).map(seen_at) + [Spot { x: -30.0, y: -30.0 }, Spot { x: 30.0, y: 0.0 }]
  (xs, ys) = (seen.map(spot => spot.x).sorted(), seen.map(spot => spot.y).sorted())
  (left, right, top, bottom) = (xs[0], xs[xs.size - 1], ys[0], ys[ys.size - 1])
  scale = min(780.0 / (right - left), 810.0 / (bottom - top))

  (cloth, outline) = (Shadow(made), Shadow(wanted))
  var found = List<Paint>()
  for pixel in grid(Spot { x: 60.0, y: from }, Spot { x: 900.0, y: 920.0 }, step) {
    spot = Spot {
      x: (pixel.x - 480.0) / scale + (left + right) / 2.0,
      y: (pixel.y - 920.0) / scale + bottom,
    }

    (is_cloth, is_wanted) = (cloth.covers(spot, 5.0), outline.covers(spot, 5.0))
    if (is_cloth or cloth.misses(spot, 5.0)) and (is_wanted or outline.misses(spot, 5.0)) {
      mark: Paint = if is_cloth == is_wanted {
        :plain
      } else if is_cloth {
        :outside
      } else {
        :missing
      }

      expect paint_of(color_at(tab, "#portrait", pixel)) == mark
      found.push(mark)
    }
  }

  found
}

fn color_at(tab: BrowserTab, canvas: Str, pixel: Spot) -> TestColor {
  box = tab.bounding_box(css(canvas))
  tab.color_at(css(canvas), pixel.x / 960.0 * box.width, pixel.y / 1200.0 * box.height)
}

test "cloth outside the outline and cloth that's missing are marked, on a gown that had turned" {
  set_time_limit(180s)
  portrait = portrait_for(:dancer, [(30, 120), (150, 517)])
  tab = open_portrait(portrait)
  wait(3s)
  toggle_fitting(tab)
  wait(1s)
  marks = marks_on(tab, portrait, :dancer)
  expect Paint.all.all(paint => marks.count(mark => mark == paint) > 5)
}

test "the wings of a ragged hem aren't marked as missing" {
  set_time_limit(180s)
  portrait = portrait_for(:queen, [(318, 348), (420, 486), (780, 1140)])
  tab = open_portrait(portrait)
  toggle_fitting(tab)
  expect marks_on(tab, portrait, :queen, step: 20.0, from: 760.0).has(:plain)
  expect findings(tab).starts_with("Hem 68% ")
}

test "a pinched Bell is missing cloth in its middle, but not in its download or its thumbnail" {
  set_time_limit(180s)
  portrait = portrait_for(:bell, [(250, 350), (430, 664)])
  tab = open_portrait(portrait)
  tab.set_reduced_motion(true)
  download_picture(tab)
  toggle_fitting(tab)
  expect findings(tab) == "Hem 96% Middle 53% Top 70% The middle fits worst."
  expect marks_on(tab, portrait, :bell).has(:missing)
  beside_the_middle = Spot { x: 250.0, y: 580.0 }
  expect paint_of(color_at(tab, "#portrait", beside_the_middle)) == :missing

  download_picture(tab)
  expect tab.downloads()[1].body == tab.downloads()[0].body
  expect paint_of(color_at(tab, ".wall canvas", beside_the_middle)) == :plain
  toggle_fitting(tab)
  expect paint_of(color_at(tab, "#portrait", beside_the_middle)) == :plain
}
