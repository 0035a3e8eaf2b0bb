// The budget that this tab is working on, where it came from, and its Undo and Redo.
import extra/undo
import ./rules/budget { Budget }
import ./rules/group { GroupId }
import ./rules/report { Report }
import ./saving { OtherSave, saved_budget }

// A roll that this tab loaded. `ignored` has the headings of the columns that weren't read, and
// `unmatched` its groups whose names were new.
pub data Load { file_name: Text, parcels: Int, ignored: List<Text>, unmatched: List<GroupId> }

// Where a budget came from, which isn't saved with it. Each city that's opened gets a number, and
// whenever that changes, the fields drop the entries that they refused.
pub data Origin { city: Int = 0, load: Load? = none }

// What Undo and Redo bring back.
data Version { budget: Budget, origin: Origin }

live saved = saved_budget(on.other_save: follow_other_tab(value))

pub live budget: Budget = @saved.value
pub live is_unsaved = @saved.is_unsaved
pub live is_unreadable = @saved.is_unreadable
pub live report = Report.of(@budget)
pub var origin = Origin {}

var history = undo.History<Version>.new()

// Undo doesn't take this back, so no two cities get the same number.
var cities_opened = 0

// Makes a change as one step of Undo. It returns false, and changes nothing, if the analyst would
// rather keep another tab's budget.
pub fn set_budget(changed: Budget) -> Bool {
  if changed == @budget { return true }
  if not await @saved.may_replace_other_tabs_work() { return false }

  @history.record(current())
  @saved.save(changed)
  true
}

// Like `set_budget`, for another city's.
pub fn open_city(opened: Budget) -> Bool {
  if not await set_budget(opened) { return false }

  @origin = new_city()
  true
}

// Like `set_budget`, for one whose groups have just been loaded.
pub fn set_loaded(loaded: Budget, load: Load) {
  if await set_budget(loaded) { @origin.load = load }
}

fn new_city() -> Origin {
  @cities_opened += 1
  Origin { city: @cities_opened }
}

fn current() -> Version { Version { budget: @budget, origin: @origin } }

pub type Direction = back | forward

pub fn can_go(direction: Direction) -> Bool {
  if direction == :back { @history.can_undo() } else { @history.can_redo() }
}

pub fn go(direction: Direction) {
  // Undo can be pressed for an entry that's then refused, which leaves nothing to ask about.
  if not can_go(direction) or not await @saved.may_replace_other_tabs_work() { return }

  // Another tab may have ended the history while the question was open.
  var version = current()
  has_moved = match direction {
    :back => @history.undo(edit version)
    :forward => @history.redo(edit version)
  }

  if not has_moved { return }
  @saved.save(version.budget)
  @origin = version.origin
}

fn follow_other_tab(save: OtherSave) {
  // Undo mustn't erase what that tab has entered.
  @history.clear()
  match save {
    :not_taken => {}
    :same_city => @origin.load = none
    :other_city => @origin = new_city()
  }
}
