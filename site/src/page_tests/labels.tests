// What a portrait's label says, on show, in the gallery and in its download.
import test_tabs { BrowserTab, css, wait }
import ../camera { Pixel }
import ../job { Job }
import ../orders { recording_of }
import ../paint/brush { Pen, Scribe }
import ../portrait { Percent, Portrait }
import ../test_helpers/samples { stand_in }
import ../test_helpers/steps {
  dip_by_ticks, download_picture, good_bell, hold_space, make_by_ticks, open_page, store_portraits,
}

data FakeScribe {}

FakeScribe is Scribe {
  fn write(self, _pen: Pen, _words: Str, _at: Pixel) {}
}

with test_tabs, Scribe = FakeScribe {}

// The lines that are written while some steps are taken.
fn written_by(steps: fn()) -> List<Text> {
  earlier = Scribe.write.calls.size
  steps()
  Scribe.write.calls[earlier..].map(call => Text(call.args.words))
}

// With reduced motion, a portrait is painted just once.
fn open_still_page(frame_rate: Int = 10) -> BrowserTab {
  tab = open_page(frame_rate: frame_rate)
  tab.set_reduced_motion(true)
  tab
}

test "a Wave's portrait and its download have its own title, stars, likeness and dips" {
  set_time_limit(240s)

  // Each frame is five ticks, and a little over 83 ms.
  tab = open_still_page(frame_rate: 12)
  tab.click("The Wave")
  dip_by_ticks(tab, [(265, 365), (435, 545), (765, 885), (945, 1080)])
  label: List<Text> = ["The Wave", "★★☆   87% likeness, in 4 dips"]
  expect written_by(() => wait(3s)) == label
  expect written_by(() => download_picture(tab)) == label
}

test "a gown that was made by eye says so on its portrait and its download" {
  set_time_limit(180s)
  tab = open_still_page()
  tab.click("Marks")
  tab.click("Start over")
  label: List<Text> = ["The Bell", "★★★   99% likeness, in 2 dips, by eye"]
  expect written_by(() => make_by_ticks(tab, good_bell)) == label
  expect written_by(() => download_picture(tab)) == label
}

test "a free gown's portrait and its download have no stars" {
  set_time_limit(120s)
  tab = open_still_page()
  tab.click("Dip freely")
  label: List<Text> = ["Thermal Study", "Made in 1 dip"]
  expect written_by(() => hold_space(tab, 8s)) == label
  expect written_by(() => download_picture(tab)) == label
}

// A job, a likeness, and the two lines of their label. Each has its job's own dips, or else none.
const labels: List<(Job, Percent?, Text, Text)> = [
  (:order(:bell), 93, "The Bell", "★★★   93% likeness, in 2 dips"),
  (:order(:tulip), 92, "The Tulip", "★★☆   92% likeness, in 2 dips"),
  (:order(:queen), 84, "The Queen", "★☆☆   84% likeness, in 5 dips"),
  (:order(:comet), 69, "The Comet", "☆☆☆   69% likeness, in 3 dips"),
  (:order(:dancer), 0, "The Dancer", "☆☆☆   0% likeness, in 3 dips"),
  (:sent(recording_of(:wave)), 100, "A Friend's Gown", "★★★   100% likeness, in 4 dips"),
  (:free(:mistral), none, "Mistral Study", "Made in 0 dips"),
]

test "each kept portrait has its own label, as a thumbnail, on show and downloaded" {
  set_time_limit(180s)
  tab = open_still_page()
  store_portraits(tab, List.filled_by(labels.size, i => {
    (job, likeness, _, _) = labels[i]
    bare = stand_in(job, likeness, second: -i)
    Portrait { ..bare, recording: job.recording() else bare.recording }
  }))

  expect written_by(() => tab.click("Gallery")) == labels.flat_map(label => [label.2, label.3])
  for i, (_, _, title, line) in labels {
    expect written_by(() => tab.click(css(".wall button:nth-child({i + 1})"))) == [title, line]
    expect written_by(() => download_picture(tab)) == [title, line]
    tab.click("Close")
  }
}
