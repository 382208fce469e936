// The commissions that are ready to show. Each is made by playing its recording, off the page's
// own thread.
import worker
import ./commission { Commission }
import ./job { Job }
import ./orders { Order }
import ./portrait { Portrait }
import ./recording { Recording }
import ./redo { Redo, redo_of }

var commissions = Map<Job, Commission>()

// Each job is given the commission that was taken from its own recording.
tested claim every job, made in @commissions { job.recording() == made.recording }

// Returns none for free dipping, and for a commission that isn't ready yet.
pub fn commission_for(job: Job) -> Commission? { @commissions.get(job) }

task prepare_orders {
  for order in Order.all { await prepare(:order(order)) }
}

// Waits until the job's commission is ready, or has turned out to be impossible.
pub fn prepare(job: Job) {
  recording = job.recording() else return
  if @commissions.has(job) { return }
  if await develop(recording) is some(made) { @commissions[job] = made }
}

// A worker takes as long as the network and the device make it. In a test it's always quick, so
// this lets a test hold one up.
pub port Delay {
  time() -> Duration
}

pub data NoDelay {}

pub NoDelay is Delay {
  fn time(self) -> Duration { 0s }
}

// A browser that can't start the worker plays the recording itself, and stutters for a moment.
fn develop(recording: Recording) -> Commission? {
  await sleep(Delay.time())
  await worker.run(() => commission.from_recording(recording))
    else commission.from_recording(recording)
}

// A redo's kept dips are played off the page's thread too, since they can run to three minutes.
pub fn prepare_redo(portrait: Portrait, chosen: Int) -> Redo {
  await sleep(Delay.time())
  await worker.run(() => redo_of(portrait, chosen)) else redo_of(portrait, chosen)
}
