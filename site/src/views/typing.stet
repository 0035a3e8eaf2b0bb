// An entry counts when its field loses the focus, and may then move the rest of the page. A press
// would take the focus at once, and its control could be gone from under the pointer by the time
// it's let go. So the field keeps the focus until then, and the entry counts just before the click.
import browser
import ../entries { Entry }

// The entry that's being typed, and hasn't yet been judged.
var unfinished: Entry? = none
var pressed: Element? = none

pub live is_under_way = @unfinished is not none

pub fn begin(entry: Entry) { @unfinished = entry }

pub fn end(entry: Entry) {
  if @unfinished == entry { @unfinished = none }
}

// Makes the entry count now, for a control that acts as soon as it's pressed.
pub fn finish() {
  if @is_under_way { document.active_element?.blur() }
}

pub fn hold_focus(press: PointerEvent) {
  @pressed = if @is_under_way and press.button == 0 { clickable_under(press) } else { none }
  if @pressed is not none { press.prevent_default() }
}

pub fn release_focus() {
  control = @pressed.take() else return
  finish()
  control.focus(focus_visible: false, prevent_scroll: true)
}

// A field or a select needs only the press, so it's left to the browser.
fn clickable_under(press: PointerEvent) -> Element? {
  target = try browser.event_of(press.handle)?.target?.as<Element>()
  if target.matches("input, select") { none } else { target.closest("a, button, label") }
}
