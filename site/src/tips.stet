// Stet's tooltips show for a mouse or for the keyboard's focus, and never for a finger. They also
// hide at any scroll, even the one that brings a newly focused element into view, and stay hidden
// until the focus comes to it again. So a tap, or such a scroll, focuses it as the keyboard would.
import browser
import widgets/tooltips

const focused_tip = "[data-tip]:focus-visible"

// A tap on a button presses it instead.
const tappable_tip = "[data-tip]:not(button)"

var has_scrolled = false

pub view Tips() {
  task watch_input {
    document.on_scroll(_ => @has_scrolled = true, capture: true)
    document.on_focusin(_ => refocus_if_scrolled())

    // A swipe ends in a pointercancel, and so isn't taken for a tap.
    document.on_pointerup(event => {
      if event.pointer_type == "mouse" { return }
      show_tapped(event.target?.as<Element>()?.closest(tappable_tip) else return)
    })
  }

  <tooltips.Tooltips/>
}

action show_tapped(element: Element) {
  restart if running

  // A lifted finger is about to leave the element, which would hide the tip.
  _ = await Window.next_frame()
  show_tip(element)
}

action refocus_if_scrolled() {
  restart if running

  // A scroll is only reported at the next frame.
  @has_scrolled = false
  for _ in 0..2 { _ = await Window.next_frame() }
  if not @has_scrolled { return }
  show_tip(document.query_selector(focused_tip) else return)
}

fn show_tip(element: Element) {
  element.blur()
  element.focus(focus_visible: true, prevent_scroll: true)
}
