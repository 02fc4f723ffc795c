// Stet's tooltips hide at any scroll, even the one that brings a newly focused element into view,
// and stay hidden until the focus comes to it again. So after such a scroll, it's focused again.
import browser
import widgets/tooltips

const focused_tip = "[data-tip]:focus-visible"

var has_scrolled = false

pub view Tips() {
  task watch_focus {
    document.on_scroll(_ => @has_scrolled = true, capture: true)
    document.on_focusin(_ => refocus_if_scrolled())
  }

  <tooltips.Tooltips/>
}

action refocus_if_scrolled() {
  restart if running

  // A scroll is only reported at the next frame.
  @has_scrolled = false
  for _ in 0..2 { _ = await Window.next_frame() }
  if not @has_scrolled { return }
  element = document.query_selector(focused_tip) else return
  element.blur()
  element.focus(prevent_scroll: true)
}
