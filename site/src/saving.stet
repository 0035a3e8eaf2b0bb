// The one budget that the browser keeps, for all of its tabs.
import router
import storage
import widgets/dialog
import ./examples
import ./rules/budget { Budget }

const storage_key = "budget"

// What came of another tab's save. It's `not_taken` if this tab has work that couldn't be saved, or
// can't read what the other wrote.
pub type OtherSave = not_taken | same_city | other_city

// What the browser held, and the name of this tab's city at the time.
data Seen { text: Text?, name: Text }

fn stored() -> Text? { Storage.get(:local, storage_key) }

pub helper saved_budget(on.other_save: OtherSave) {
  // The slot tells only of a budget that it takes, so the watch is there to tell of any other.
  // Declaring it is what starts it.
  live slot =
    storage.slot(storage_key, examples.budget(:falling_rate), on.outside_change: note_taken())

  live watch_not_taken =
    storage.watch(storage_key, on.outside_change: if is_overtaken() { on.other_save(:not_taken) })

  // After a save has failed, this is the tab's own work, and not what the browser holds.
  pub live value: Budget = @slot.value
  pub live is_unsaved = @slot.has_failed
  pub live is_unreadable = @slot.is_unreadable

  // As of when this tab last saved, or last took another tab's budget.
  var last_seen = Seen { text: stored(), name: @value.name }

  // Whether the question about another tab's work is open.
  var is_asking = false

  task guard_unsaved {
    run while @is_unsaved
    await router.ask_before_leaving("Leave without the changes that couldn’t be saved?")
  }

  // Whether another tab has saved a budget that this one hasn't taken.
  fn is_overtaken() -> Bool { stored() != @last_seen.text }

  // A yes is for one save. If that fails, the other tab's budget is still there to be asked about.
  pub fn may_replace_other_tabs_work() -> Bool {
    claim if result { is_overtaken returned false or dialog.confirm returned true }

    // A click that ends an entry arrives while the entry is asked about, and would save over it.
    if @is_asking { return false }
    if not is_overtaken() { return true }

    @is_asking = true
    on_exit(() => @is_asking = false)
    await dialog.confirm(
      "Replace the budget that another tab saved?",
      detail: "This browser keeps one budget, for all of its tabs, and another tab has changed it. "
        + "If this change is saved, this tab’s budget takes its place, and that work is lost.",
      accept: "Replace that one",
      decline: "Keep that one",
      is_destructive: true,
    )
  }

  pub fn save(changed: Budget) {
    @slot.set(changed)
    if not @is_unsaved { note_seen() }
  }

  fn note_seen() { @last_seen = Seen { text: stored(), name: @value.name } }

  fn note_taken() {
    // Only the budget is shared, so its name is the one sign that the tab has opened another city.
    is_same = @value.name == @last_seen.name
    note_seen()
    on.other_save(if is_same { :same_city } else { :other_city })
  }
}
