// The first click of a double click often redraws the page, and the second then lands on whatever
// has moved under the pointer. So a button that could be hit that way ignores it.
pub fn is_stray(click: PointerEvent) -> Bool { click.click_count > 1 }
