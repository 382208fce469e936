// All of the page's notices, in one pile that keeps off the controls.
import browser
import notices { Notice }
import widgets/toasts

// Each of these is a class in style.css.
type Place = over_panel | beside_dock | above_dock | below_dock

// The pile goes by where the layout has put the dock. A dock that spans the page scrolls with it,
// so the pile takes whichever side of that has more room.
pub view NoticeBoard() {
  var place = Place.over_panel
  var room = 0.0

  task follow_dock {
    await next_draw()
    loop {
      page = document.element("main").get_bounding_client_rect()
      dock = document.element("div#dock").get_bounding_client_rect()
      height = F64(Window.size().1)
      (above, below) = (min(dock.top, height), min(height - dock.bottom, height))
      @room = max(above, below)
      @place = if dock.left > page.left {
        :beside_dock
      } else if dock.width < page.width {
        :over_panel
      } else if below > above {
        :below_dock
      } else {
        :above_dock
      }

      await Window.wait_for(["scroll", "resize"])
    }
  }

  <toasts.ToastList class={@place.name} style.--room="{@room}px"/>
  for notice in notices.all key notice.id { <StetNotice key={notice.text} notice={notice}/> }
}

// Stet would show its own notices, such as for a setting that can't be saved, over the dock. So
// style.css hides them there, and each is a toast for as long as it lasts.
view StetNotice(notice: Notice) {
  task show {
    offer = notice.choices.first_where(offer => offer.choice != :dismiss)
    label = offer?.label else "OK"
    is_pressed = await toasts.show_with_button(notice.text, label, kind: :error, duration: 0s)
    notice.choose(if is_pressed and offer is some(taken) { taken.choice } else { :dismiss })
  }
}
