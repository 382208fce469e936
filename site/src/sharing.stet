// Sends a finished gown to a friend as a commission, and takes up one that an address names.
import browser
import router
import widgets/toasts
import ./book
import ./callers { Caller, last_caller }
import ./job { Job }
import ./link
import ./recording { Recording }
import ./studio

// Only an earlier version's portrait, or a gown that was redone from one, can be too long with less
// than two minutes of dipping.
fn why_too_long(recording: Recording) -> Text {
  rule = "Only a gown that took under {link.longest_minutes} minutes fits in a link."
  if link.was_dipped_quickly(recording) {
    "{rule} When this one was made, the wait before its first dip counted too."
  } else {
    "{rule} To be sure, finish within {link.sure_minutes} minutes of your first dip."
  }
}

pub fn copy_link(recording: Recording) {
  code = link.write(recording) else {
    toasts.show(why_too_long(recording), duration: 10s)
    return
  }

  (page, _) = window.location.href.cut('#')
  if await Clipboard.write("{page}#{code}") {
    toasts.show("Link copied. Whoever opens it gets this gown as a commission.", kind: :success)
  } else {
    toasts.show("This browser wouldn't copy the link: {page}#{code}", kind: :error, duration: 0s)
  }
}

const caller_prefix = "caller-"

fn job_in(code: Str) -> Job? {
  number = code.strip_prefix(caller_prefix) else return Job.sent(try link.parse(code))
  Job.caller(try Caller.of(try number.parse_digits(10)))
}

fn why_refused(code: Str) -> Text {
  if code.starts_with(caller_prefix) {
    "There's no such caller. They're numbered from 1 to {last_caller}."
  } else {
    "That link doesn't hold a finished gown. It may have been cut short."
  }
}

// Returns the link's job if a half-made gown is in its way. The player may have begun one while the
// link's recording was being played.
fn open_link(code: Str) -> Job? {
  // A link never takes down a half-made gown by itself.
  claim before studio.begin(_) { last studio.has_half_made_gown() returned false }

  if code.is_empty() { return none }
  if job_in(code) is some(job) {
    await book.prepare(job)
    if book.commission_for(job) is not none {
      if studio.has_half_made_gown() { return job }
      studio.begin(job)
      return none
    }
  }

  toasts.show(why_refused(code), kind: :error)
  none
}

task follow_links {
  restart on router.fragment()

  waiting = await open_link(router.fragment()) else return
  gown = if waiting is :sent(_) { "A friend's gown" } else { "{waiting.title()}'s gown" }
  words = "{gown} is ready. It would take the place of yours."
  if await toasts.show_with_button(words, "Hang it", duration: 0s) { studio.accept_offer(waiting) }
}

test job_in {
  "caller-1"                    => some(Job.caller(1))
  "caller-999"                  => some(Job.caller(999))
  "caller-0"                    => none
  "caller-1000"                 => none
  "caller-"                     => none
  "caller-+5"                   => none
  "caller-1.5"                  => none
  "caller-1-2"                  => none
  "caller-99999999999999999999" => none
}
