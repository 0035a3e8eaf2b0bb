// The budget that's being worked on, and every way to change it.
import router
import storage
import extra/undo
import widgets/dialog
import ./entries { Entry }
import ./examples { Example }
import ./roll_file { Contents, Refusal }
import ./rules/budget { Budget, Precision }
import ./rules/group { Group, GroupId }
import ./rules/report { Report }
import ./rules/roll { Groups, Roll }

// A roll that this tab loaded. `ignored` has the headings of the columns that weren't read, and
// `unmatched` its groups whose names were new.
pub data Load { file_name: Text, parcels: Int, ignored: List<Text>, unmatched: List<GroupId> }

pub data Version { budget: Budget, city: Int, load: Load? }

pub var history = undo.History<Version>.new()

// Each city that's opened gets a number, which Undo and Redo bring back with its budget. Whenever
// that changes, the fields drop the entries that they refused.
pub var city = 0
var cities_opened = 0

pub var load: Load? = none

// The name of the file that was last chosen, if it was refused, and why.
pub var refused: (Text, Refusal)? = none

live saved =
  storage.slot("budget", examples.budget(:falling_rate), on.outside_change: follow_other_tab())

pub live budget: Budget = @saved.value
pub live is_unreadable = @saved.is_unreadable
pub live is_unsaved = @saved.has_failed
pub live report = Report.of(@budget)

var last_name = @budget.name

task guard_unsaved {
  run while @is_unsaved
  await router.ask_before_leaving("Leave without the changes that couldn’t be saved?")
}

// Fails with a `typed.Problem`, and changes nothing, if the text won't do.
pub fn enter(entry: Entry, text: Str) {
  var changed = copy @budget
  entry.enter(edit changed, text.trim())
  set_budget(changed)
}

pub fn set_precision(precision: Precision) { set_budget(Budget { ..@budget, precision }) }

// Returns the new group's id, or none if the roll is full.
pub fn add_group() -> GroupId? {
  id = try @budget.roll.free_id()
  set_groups(@budget.roll.groups + [Group { id, name: "Group {id + 1}" }])
  id
}

pub fn remove_group(id: GroupId) { set_groups(@budget.roll.groups.filter(it => it.id != id)) }

fn set_groups(groups: Groups) {
  set_budget(Budget { ..@budget, roll: Roll { ..@budget.roll, groups } })
}

// Undo is lost at a reload and in other tabs, so it's not enough to protect a whole budget.
fn may_replace(question: Str, accept: Str, decline: Str) -> Bool {
  if Example.all.any(it => examples.budget(it) == @budget) { return true }

  await dialog.confirm(
    question,
    detail: "This browser keeps one budget, for all of its tabs. Undo can bring yours back only "
      + "until this tab is reloaded or closed, or another tab makes a change.",
    accept: accept,
    decline: decline,
    is_destructive: true,
  )
}

pub action start_from(example: Example) {
  skip if running

  question = "Replace your budget for {@budget.name}?"
  if not await may_replace(question, "Replace it", "Keep it") { return }

  set_budget(examples.budget(example))
  number_new_city()
  @load = none
  @refused = none
}

pub fn load_roll(file: File) {
  @refused = none
  file_name = Files.name(file)
  Contents { groups, ignored } = read_roll(await Files.read_bytes(file)) catch refusal {
    @refused = (file_name, refusal)
    return
  }

  question = "Replace your groups for {@budget.name} with those in {file_name}?"
  if not await may_replace(question, "Replace them", "Keep them") { return }

  unmatched = groups.filter(it => @budget.roll.first_named(it.name) is none).map(it => it.id)
  parcels = groups.sum(it => it.size())
  set_budget(Budget { ..@budget, roll: @budget.roll.replaced_by(groups) })
  @load = Load { file_name, parcels, ignored, unmatched }
}

fn read_roll(bytes: List<u8>?) -> Contents {
  roll_file.read(bytes else fail Refusal { reason: "The browser couldn’t open it." })
}

fn set_budget(changed: Budget) {
  if changed == @budget { return }
  @history.record(current())
  save(changed)
}

fn save(changed: Budget) {
  @saved.set(changed)
  @last_name = changed.name
}

fn current() -> Version { Version { budget: @budget, city: @city, load: @load } }

fn restore(version: Version) {
  save(version.budget)
  @city = version.city
  @load = version.load
}

pub fn go_back() {
  var restored = current()
  if @history.undo(edit restored) { restore(restored) }
}

pub fn go_forward() {
  var restored = current()
  if @history.redo(edit restored) { restore(restored) }
}

fn number_new_city() {
  @cities_opened += 1
  @city = @cities_opened
}

fn follow_other_tab() {
  // Undo mustn't erase what that tab has entered.
  @history.clear()
  @load = none

  // Only the budget is shared, so its name is the one sign that the tab has opened another city.
  if @budget.name != @last_name { number_new_city() }
  @last_name = @budget.name
}
