// The town that the player has picked, and the dialog that's open for it. Neither is saved.
import ./rules/errand { Errand }
import ./rules/towns { Town, home }

pub var town: Town = home
pub var errand: Errand? = none

pub fn pick(next: Town) {
  @town = next

  // On a phone, the panel is below the map. If it doesn't all fit, its heading matters most.
  Window.scroll_into_view("town-panel")
  Window.scroll_into_view("town-name")
}

pub fn open_errand(next: Errand) { @errand = next }

pub fn close_errand() { @errand = none }

pub fn reset() {
  @town = home
  @errand = none
}
