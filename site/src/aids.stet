// The help that's on show, which is the gold marks and the maker's replay, and whether the gown
// in hand has done without it.
import ./job { Job }
import ./recording { Recording }
import ./sitting { Sitting }
import ./wind { Wind }

pub type Aids {
  pub readonly shows_marks: Bool = true,
  // The setting for the six and for friends' gowns, which waits while a caller is in hand.
  usual_marks: Bool = true,
  // The player's own gown waits while the maker's is on the crane.
  pub readonly makers: Sitting? = none,
  // The gown is for a commission, and no help was shown while it or any kept dips were being made.
  pub readonly is_by_eye: Bool = false,
  // Help that's shown after the gown is finished doesn't change what it was.
  is_finished: Bool = false,
}
  claim if @is_by_eye and not @is_finished { not @shows_marks and @makers is none }

pub fn Aids.new() -> Aids {
  claim result.shows_marks

  Aids {}
}

// A new gown is hung for `job`, in place of one for `last_job`. A bare gown begins by eye, and a
// redone one only if its portrait was.
pub fn Aids.hang(edit self, last_job: Job, job: Job, begins_by_eye: Bool) {
  claim @makers is none and @usual_marks == old @usual_marks and not @is_finished
  claim @shows_marks == match job {
    :caller(_) => job == last_job and old @shows_marks
    else => @usual_marks
  }

  claim @is_by_eye == (not @shows_marks and job is not :free(_) and begins_by_eye)

  @makers = none
  @is_finished = false
  if job is not :caller(_) {
    @shows_marks = @usual_marks
  } else if job != last_job {
    @shows_marks = false
  }

  @is_by_eye = not @shows_marks and job is not :free(_) and begins_by_eye
}

pub fn Aids.toggle_marks(edit self, job: Job) {
  claim @shows_marks == not old @shows_marks
  claim @is_by_eye == (old @is_by_eye and @is_finished)
  claim @usual_marks == if job is :caller(_) { old @usual_marks } else { @shows_marks }

  if not @is_finished { @is_by_eye = false }
  @shows_marks = not @shows_marks
  if job is not :caller(_) { @usual_marks = @shows_marks }
}

// Hangs a gown for the commission's recording to dip.
pub fn Aids.watch(edit self, wind: Wind) {
  claim @makers is not none

  if not @is_finished { @is_by_eye = false }
  if @makers is none { @makers = Sitting(wind) }
}

pub fn Aids.follow(edit self, recording: Recording) {
  if edit @makers is some(makers) { makers.follow(recording) }
}

pub fn Aids.stop_watching(edit self) { @makers = none }

// The player's own gown has set.
pub fn Aids.finish(edit self) { @is_finished = true }

// All that can happen to the aids while one gown hangs.
pub type Step = toggle_marks(Job) | watch(Wind) | follow(Recording) | stop_watching | finish

// A gown is by eye just if it was so when it was hung, and neither a mark nor the maker's gown has
// been on show at any time from then until it was finished.
pub fn by_eye_saw_no_help(hung: Aids, steps: [Step]) -> ProofOnly<Bool> {
  claim result

  var aids = copy hung
  var is_finished = hung.is_finished
  var saw_help = not is_finished and (aids.shows_marks or aids.makers is not none)
  for step in steps {
    invariant aids.is_finished == is_finished
      and aids.is_by_eye == (hung.is_by_eye and not saw_help)

    match step {
      :toggle_marks(job) => aids.toggle_marks(job)
      :watch(wind) => aids.watch(wind)
      :follow(recording) => aids.follow(recording)
      :stop_watching => aids.stop_watching()
      :finish => aids.finish()
    }

    is_finished = is_finished or step is :finish
    saw_help = saw_help or (not is_finished and (aids.shows_marks or aids.makers is not none))
  }

  proof_only(aids.is_by_eye == (hung.is_by_eye and not saw_help))
}
