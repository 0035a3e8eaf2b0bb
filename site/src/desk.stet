// The budget that's being worked on, and every way to change it.
import router
import storage
import extra/undo
import widgets/dialog
import ./entries { Entry }
import ./examples { Example }
import ./refusal { Refusal }
import ./roll_file { Contents }
import ./rules/budget { Budget, Precision }
import ./rules/group { Group, GroupId, Groups }
import ./rules/report { Report }
import ./rules/tax_base { TaxBase }

// A roll that this tab loaded. `ignored` has the headings of the columns that weren't read, and
// `unmatched` its groups whose names were new.
pub data Load { file_name: Text, parcels: Int, ignored: List<Text>, unmatched: List<GroupId> }

pub data Version { budget: Budget, city: Int, load: Load? }

pub var history = undo.History<Version>.new()

// Each city that's opened gets a number, which Undo and Redo bring back with its budget. Whenever
// that changes, the fields drop the entries that they refused.
pub var city = 0
var cities_opened = 0

pub var load: Load? = none

// The name of the file that was last chosen, if it was refused, and why.
pub var refused: (Text, Refusal)? = none

const storage_key = "budget"

live saved =
  storage.slot(storage_key, examples.budget(:falling_rate), on.outside_change: follow_other_tab())

pub live budget: Budget = @saved.value
pub live is_unreadable = @saved.is_unreadable
pub live is_unsaved = @saved.has_failed
pub live report = Report.of(@budget)

var last_name = @budget.name

// What the browser held when this tab last saved, or last took another tab's budget.
var last_stored = stored()

// Whether the question about another tab's budget is open.
var is_asking = false

// Once a save has failed, the slot keeps this tab's work, and tells of no other tab's.
live other_tabs =
  storage.watch(storage_key, on.outside_change: if is_overtaken() { @history.clear() })

task guard_unsaved {
  run while @is_unsaved
  await router.ask_before_leaving("Leave without the changes that couldn’t be saved?")
}

// Fails with a `typed.Problem`, and changes nothing, if the text won't do.
pub fn enter(entry: Entry, text: Str) {
  var changed = copy @budget
  entry.enter(edit changed, text.trim())
  offer(changed)
}

pub fn set_precision(precision: Precision) { offer(Budget { ..@budget, precision }) }

// A field doesn't wait for the answer to a question, and meanwhile shows what still counts.
action offer(changed: Budget) {
  skip if running

  _ = await set_budget(changed)
}

// Returns the new group's id, or none if it wasn't added.
pub fn add_group() -> GroupId? {
  id = try @budget.base.free_id()
  is_added = await set_groups(@budget.base.groups + [Group { id, name: "Group {id + 1}" }])
  if is_added { id } else { none }
}

pub fn remove_group(id: GroupId) {
  _ = await set_groups(@budget.base.groups.filter(it => it.id != id))
}

fn set_groups(groups: Groups) -> Bool {
  await set_budget(Budget { ..@budget, base: TaxBase { ..@budget.base, groups } })
}

// Undo is lost at a reload and in other tabs, so it's not enough to protect a whole budget.
fn may_replace(question: Str, accept: Str, decline: Str) -> Bool {
  if Example.all.any(it => examples.budget(it) == @budget) { return true }

  await dialog.confirm(
    question,
    detail: "This browser keeps one budget, for all of its tabs. Undo can bring yours back only "
      + "until this tab is reloaded or closed, or another tab makes a change.",
    accept: accept,
    decline: decline,
    is_destructive: true,
  )
}

pub action start_from(example: Example) {
  skip if running

  question = "Replace your budget for {@budget.name}?"
  if not await may_replace(question, "Replace it", "Keep it") { return }

  if not await set_budget(examples.budget(example)) { return }
  number_new_city()
  @load = none
  @refused = none
}

pub fn load_roll(file: File) {
  @refused = none
  file_name = Files.name(file)
  Contents { groups, ignored } = read_roll(await Files.read_bytes(file)) catch refusal {
    @refused = (file_name, refusal)
    return
  }

  question = "Replace your groups for {@budget.name} with those in {file_name}?"
  if not await may_replace(question, "Replace them", "Keep them") { return }

  unmatched = groups.filter(it => @budget.base.first_named(it.name) is none).map(it => it.id)
  parcels = groups.sum(it => it.size())
  if not await set_budget(Budget { ..@budget, base: @budget.base.replaced_by(groups) }) { return }
  @load = Load { file_name, parcels, ignored, unmatched }
}

fn read_roll(bytes: List<u8>?) -> Contents {
  roll_file.read(bytes else fail Refusal { reason: "The browser couldn’t open it." })
}

// Returns false, and changes nothing, if the analyst would rather keep another tab's budget.
fn set_budget(changed: Budget) -> Bool {
  if changed == @budget { return true }
  if not await may_save() { return false }

  @history.record(current())
  save(changed)
  true
}

fn stored() -> Text? { Storage.get(:local, storage_key) }

// Whether another tab has saved a budget that this one hasn't taken.
fn is_overtaken() -> Bool { stored() != @last_stored }

// A yes is for one save. If that fails, the other tab's budget is still there to be asked about.
pub fn may_save() -> Bool {
  claim if result { is_overtaken returned false or dialog.confirm returned true }

  // A click that ends an entry arrives while the entry is asked about, and would save over it.
  if @is_asking { return false }
  if not is_overtaken() { return true }

  @is_asking = true
  on_exit(() => @is_asking = false)
  await dialog.confirm(
    "Replace the budget that another tab saved?",
    detail: "This browser keeps one budget, for all of its tabs, and another tab has changed it. "
      + "If this change is saved, this tab’s budget takes its place, and that work is lost.",
    accept: "Replace that one",
    decline: "Keep that one",
    is_destructive: true,
  )
}

fn save(changed: Budget) {
  @saved.set(changed)
  if not @is_unsaved { @last_stored = stored() }
  @last_name = changed.name
}

fn current() -> Version { Version { budget: @budget, city: @city, load: @load } }

fn restore(version: Version) {
  save(version.budget)
  @city = version.city
  @load = version.load
}

pub fn go_back() {
  if not @history.can_undo() or not await may_save() { return }

  var restored = current()
  if @history.undo(edit restored) { restore(restored) }
}

pub fn go_forward() {
  if not await may_save() { return }

  var restored = current()
  if @history.redo(edit restored) { restore(restored) }
}

fn number_new_city() {
  @cities_opened += 1
  @city = @cities_opened
}

fn follow_other_tab() {
  // Undo mustn't erase what that tab has entered.
  @history.clear()
  @load = none
  @last_stored = stored()

  // Only the budget is shared, so its name is the one sign that the tab has opened another city.
  if @budget.name != @last_name { number_new_city() }
  @last_name = @budget.name
}
