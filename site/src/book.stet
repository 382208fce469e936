// The commissions that are ready to show. Each is made by playing its recording, off the page's
// own thread.
import worker
import ./commission { Commission }
import ./orders { Order, recording_of }
import ./recording { Recording }

pub var commissions = Map<Order, Commission>()

task play_recordings {
  for order in Order.all {
    if await develop(recording_of(order)) is some(made) { @commissions[order] = made }
  }
}

// A browser that can't start the worker plays the recording itself, and stutters for a moment.
fn develop(recording: Recording) -> Commission? {
  await worker.run(() => commission.from_recording(recording))
    else commission.from_recording(recording)
}
