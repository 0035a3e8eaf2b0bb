// The changes that an analyst makes to one part of the budget.
import ./desk
import ./entries { Entry }
import ./rules/budget { Budget, Precision }
import ./rules/group { Group, GroupId, Groups }
import ./rules/tax_base { TaxBase }

// Fails with a `typed.Problem`, and changes nothing, if the text won't do.
pub fn enter(entry: Entry, text: Str) {
  var changed = copy desk.budget
  entry.enter(edit changed, text.trim())
  offer(changed)
}

pub fn set_precision(precision: Precision) { offer(Budget { ..desk.budget, precision }) }

// A field doesn't wait for the answer to a question, and meanwhile shows what still counts.
action offer(changed: Budget) {
  skip if running

  _ = await desk.set_budget(changed)
}

// Returns the new group's id, or none if it wasn't added.
pub fn add_group() -> GroupId? {
  id = try desk.budget.base.free_id()
  is_added = await set_groups(desk.budget.base.groups + [Group { id, name: "Group {id + 1}" }])
  if is_added { id } else { none }
}

pub fn remove_group(id: GroupId) {
  _ = await set_groups(desk.budget.base.groups.filter(it => it.id != id))
}

fn set_groups(groups: Groups) -> Bool {
  await desk.set_budget(Budget { ..desk.budget, base: TaxBase { ..desk.budget.base, groups } })
}
