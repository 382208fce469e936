// The help that's on show, which is the gold marks and the maker's replay.
import ./job { Job }
import ./recording { Recording }
import ./sitting { Sitting }
import ./wind { Wind }

pub type Aids {
  pub readonly shows_marks: Bool = true,
  // The setting for the six and for friends' gowns, which waits while a caller is in hand.
  usual_marks: Bool = true,
  // The player's own gown waits while the maker's is on the crane.
  pub readonly makers: Sitting? = none,
}

pub fn Aids.new() -> Aids { Aids {} }

// A new gown is hung for `job`, in place of one for `last_job`.
pub fn Aids.hang(edit self, last_job: Job, job: Job) {
  claim @makers is none and @usual_marks == old @usual_marks
  claim @shows_marks == match job {
    :caller(_) => job == last_job and old @shows_marks
    else => @usual_marks
  }

  @makers = none
  if job is not :caller(_) {
    @shows_marks = @usual_marks
  } else if job != last_job {
    @shows_marks = false
  }
}

pub fn Aids.toggle_marks(edit self, job: Job) {
  claim @shows_marks == not old @shows_marks
  claim @usual_marks == if job is :caller(_) { old @usual_marks } else { @shows_marks }

  @shows_marks = not @shows_marks
  if job is not :caller(_) { @usual_marks = @shows_marks }
}

// Hangs a gown for the commission's recording to dip.
pub fn Aids.watch(edit self, wind: Wind) {
  if @makers is none { @makers = Sitting(wind) }
}

pub fn Aids.follow(edit self, recording: Recording) {
  if edit @makers is some(makers) { makers.follow(recording) }
}

pub fn Aids.stop_watching(edit self) { @makers = none }
