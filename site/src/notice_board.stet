// All of the page's notices, in one pile that keeps off the controls.
import browser
import notices { Notice }
import widgets/toasts

// style.css places the pile. Where the dock spans the window and scrolls with the page, it needs to
// be told which side of that has more room, and how much.
pub view NoticeBoard() {
  var above = 0.0
  var below = 0.0

  task follow_dock {
    await next_draw()
    loop {
      dock = document.element("div#dock").get_bounding_client_rect()
      height = F64(Window.size().1)
      @above = min(dock.top, height)
      @below = min(height - dock.bottom, height)
      await Window.wait_for(["scroll", "resize"])
    }
  }

  <toasts.ToastList class.below={@below > @above} style.--room="{max(@above, @below)}px"/>
  for notice in notices.all key notice.id { <StetNotice key={notice.text} notice={notice}/> }
}

// Stet would show its own notices, such as for a setting that can't be saved, over the dock. So
// style.css hides them there, and each is a toast for as long as it lasts.
view StetNotice(notice: Notice) {
  task show {
    offer = notice.choices.first_where(offer => offer.choice != :dismiss)
    label = offer?.label else "OK"
    is_pressed = await toasts.show_with_button(notice.text, label, kind: :error, duration: 0s)
    notice.choose(if is_pressed and offer is some(taken) { taken.choice } else { :dismiss })
  }
}
