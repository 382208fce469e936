// Keeps records on a device that may be full.
//
// `storage.records` reads them, but isn't given any to store. It stores all of its changes or none,
// so one that didn't fit would hold up the rest, and in Chromium each of its failed tries takes
// room. Here each record is written to its own file, and tried again until it fits.
import browser
import json { Json }
import storage

const time_between_tries = 3s

// `name` is the one that `records` was opened with. A key's value never changes.
pub helper shelf<T: Json + Copy + Owned>(records: storage.records<T>, name: Str) {
  // `records` doesn't hear of the files that this tab writes or removes.
  var written = Map<Text, T>()
  var gone = Set<Text>()

  pub var waiting = Map<Text, T>()
  var refused = Set<Text>()

  // These are on the disk, and so would outlast a reload.
  pub live saved = joined(records.all, @written).filter((key, _) => not @gone.has(key))
  pub live all = joined(@saved, @waiting)

  pub live is_loading = records.is_loading
  pub live has_failed = @waiting.any((key, _) => @refused.has(key))

  pub fn add(key: Str, take value: T) {
    @waiting[key] = value
    save_waiting()
  }

  pub action save_waiting() {
    queue if running

    for key in @waiting.keys() {
      value = @waiting.get(key) else continue
      file = File([json.encode(value)], key)
      if not await Storage.set_file("{name}/{key}", file) {
        @refused.add(key)
      } else if @waiting.swap_remove(key) is some(kept) {
        @written[key] = kept
        @gone.swap_remove(key)
      }
    }
  }

  // The room may be made by another tab, or outside the browser.
  task keep_trying {
    run while @has_failed

    loop {
      await sleep(time_between_tries)
      save_waiting()
    }
  }

  // Returns false, and changes nothing, if the browser refuses.
  pub fn remove(key: Str) -> Bool {
    // One that's waiting is called off first, or it could be written just after its file had gone.
    was_waiting = @waiting.swap_remove(key) is not none
    if not await Storage.set_file("{name}/{key}", none) { return was_waiting }
    @gone.add(key)
    true
  }

  // Asks the disk what other tabs have removed. On a full device they may not be able to say so.
  pub fn look_again() {
    known = @saved.keys()
    files = await Storage.files("{name}/") else return
    for key in known { @gone.add(key) }
    for (path, _) in files { @gone.swap_remove(path[name.size + 1..]) }
  }

  action hear_other_tab() {
    restart if running

    await look_again()
  }

  live other_tabs = storage.watch("{name}/", on.outside_change: hear_other_tab())
}

fn joined<T: Copy>(take first: Map<Text, T>, second: Map<Text, T>) -> Map<Text, T> {
  for key, value in second { first[key] = value }
  first
}
