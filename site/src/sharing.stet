// Sends a finished gown to a friend as a commission, and takes up one that was sent here.
import browser
import router
import widgets/toasts
import ./album
import ./book
import ./job { Job }
import ./link
import ./recording { Recording }
import ./studio

pub fn copy_link(recording: Recording) {
  code = link.write(recording) else {
    toasts.show("Only a gown that took under {link.longest_minutes} minutes fits in a link.")
    return
  }

  (page, _) = window.location.href.cut('#')
  if await Clipboard.write("{page}#{code}") {
    toasts.show("Link copied. Whoever opens it gets this gown as a commission.", kind: :success)
  } else {
    toasts.show("This browser wouldn't copy the link: {page}#{code}", kind: :error, duration: 0s)
  }
}

fn open_link(code: Str) {
  // A link takes down a half-made gown only if the player says so.
  claim before studio.begin(_) {
    last studio.has_half_made_gown() returned false or toasts.show_with_button returned true
  }

  if code.is_empty() { return }
  if link.parse(code) is some(recording) {
    job = Job.sent(recording)
    await book.prepare(job)
    if book.commission_for(job) is not none {
      album.close()
      studio.begin(job)
      return
    }
  }

  toasts.show("That link doesn't hold a finished gown. It may have been cut short.", kind: :error)
}

task follow_links {
  restart on router.fragment()

  await open_link(router.fragment())
}
