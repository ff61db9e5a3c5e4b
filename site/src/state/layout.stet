// Holds the page's layout still under a drag. What it shows goes on changing, but no part of it may
// grow or shrink, since that would move the parts around it, or bring a scroll bar.
import browser
import ../rules/hall { Room }
import ./hooks
import ./store

const parts = ".{hooks.keeps_height}, .{hooks.children_keep_height} > *"

// The pointers that are holding it.
var holders = Set<Int>()

var room_at_press: Room? = none

pub live is_held = @room_at_press is not none

// The hall that the plan's frame is fitted to. A press can end an entry that moves a wall.
pub live framed_room = @room_at_press else store.plan.room

pub fn hold(press: browser.PointerEvent) {
  // A first finger starts afresh, in case the end of some earlier press was never heard.
  if press.is_primary { @holders.clear() }
  _ = @holders.add(press.pointer_id)
  @room_at_press = @framed_room
  set_heights(part => "{part.get_bounding_client_rect().height}px")
}

pub fn let_go(release: browser.PointerEvent) {
  if not @holders.swap_remove(release.pointer_id) or not @holders.is_empty() { return }

  @room_at_press = none
  set_heights(_ => "")
}

fn set_heights(height_of: fn(HTMLElement) -> Text) {
  found = document.query_selector_all(parts).filter_map(part => part.as<HTMLElement>())
  for i, height in found.map(height_of) {
    found[i].style.min_height = height
    found[i].style.max_height = height
  }
}
