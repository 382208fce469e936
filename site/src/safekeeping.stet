// Keeps the player from losing a portrait or a best unawares, by leaving the page or by a removal.
import router
import widgets/dialog
import widgets/toasts
import ./album
import ./bests
import ./scores { alone_holds_a_best }

task guard_unsaved_work {
  run while not (album.is_all_saved and bests.is_all_saved)

  await router.ask_before_leaving("Leave, and lose what hasn't been saved?")
}

// A toast that has a button goes when its task stops.
task report_failure {
  run while album.has_failed or bests.has_failed

  words = "Your changes couldn't be saved on this device."
  _ = await toasts.show_with_button(words, "OK", kind: :error, duration: 0s)
}

pub fn ask_to_remove(id: Text) {
  question = "Remove this portrait for good?"
  if not await dialog.confirm(question, accept: "Remove", is_destructive: true) { return }

  // Another tab may just have removed the other portrait that held the same stars.
  await album.look_again()
  if is_needed(id) {
    bests.save_waiting()
    await race(() => await until not is_needed(id), () => await sleep(2s))
  }

  if is_needed(id) {
    toasts.show("This portrait stays, since its stars couldn't be saved without it.", kind: :error)
  } else if await album.remove(id) {
    bests.save_waiting()
    album.save_waiting()
  } else {
    toasts.show("This portrait stays, since this browser wouldn't remove it.", kind: :error)
  }
}

// Whether a best would fall without this portrait, as it may on a full device. One that would
// outlast a reload can't leave its stars to one that wouldn't.
fn is_needed(id: Str) -> Bool {
  entry = album.entries.first_where(entry => entry.id == id) else return false
  others = album.entries.filter(other => {
    other.id != id and (album.is_waiting(id) or not album.is_waiting(other.id))
  })

  alone_holds_a_best(entry.portrait, others.map(other => other.portrait), bests.saved_scores())
}
