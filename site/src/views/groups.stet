// The table in which the groups are entered.
import fields
import icons { Icon }
import extra/data_table
import ../columns { Column }
import ../desk
import ../editing
import ../rules/group { Group, GroupId, max_groups }
import ../rules/tax_base { TaxBase }
import ../rules/terms { Terms }
import ../show
import ./field { Field }
import ./loader { Loader }
import ./swatch { Swatch }

data Row is fields.Fields { id: GroupId }

pub view Groups() {
  live groups = desk.budget.base.groups
  live table = data_table.table(
    @groups.map(group => Row { id: group.id }),
    row => "{row.id}",
    table_columns(),
    query: data_table.Query { page_size: max_groups },
  )

  <section id="groups" class.crowded={is_crowded(desk.budget.base)} aria-label="The groups">
    <hgroup>
      <h2>"The groups"</h2>
      <p>
        "Give the figures for one typical property in each group. A cap limits how much its bill "
        "may rise on last year’s. Fill in the last bill only if it wasn’t the one shown, as when "
        "a cap was already holding it down."
        if @groups.any(group => group.is_loaded()) {
          " A loaded group’s figures are the totals of its parcels, and can’t be edited."
        }
      </p>
    </hgroup>
    <Loader/>
    <data_table.Table
      table={@table}
      label="Groups"
      empty="There are no groups yet. Add the first below."
    >
      view cell(row, field) {
        group = @groups.first_where(it => it.id == row.id) else return
        match Column.from_name(field) {
          some(column) => <Cell group={group} column={column}/>
          none => <RemoveButton group={group}/>
        }
      }
    </data_table.Table>
    <LiftedCapNotes base={desk.budget.base}/>
    <div class="row screen-only">
      <button
        disabled={@groups.size == max_groups}
        on.click={if await editing.add_group() is some(id) { Window.focus("cell-title-{id}") }}
      >
        <Icon name={icons.plus}/>"Add a group"
      </button>
      if @groups.size == max_groups {
        <span class="muted">"There can be up to {max_groups} groups."</span>
      }
    </div>
  </section>
}

// Whether the figures are too long to fit a desktop's window at their usual size. A column takes
// the room of about ten characters even if it has fewer.
fn is_crowded(base: TaxBase) -> Bool {
  characters = Column.all[1..].sum(column => {
    shown = base.groups.map(group => {
      if column.total(group, base.terms()) is some(total) { return total.size }
      max(column.shown(group).size, placeholder_of(base, group, column)?.size else 0)
    })

    max(shown.max() else 0, 10)
  })

  characters > 84
}

// None can be sorted by, since a row would then move while it's being edited.
fn table_columns() -> List<data_table.Column> {
  entered = Column.all.map(
    it => data_table.column(it.name, it.label, numeric: it != :title, has_data: false)
  )
  entered + [data_table.actions_column("Remove", width: 48)]
}

fn placeholder_of(base: TaxBase, group: Group, column: Column) -> Text? {
  match column {
    :cap => "None"
    :last_bill => group.typical().map(it => show.money(it.last_bill(base.terms())))
    else => none
  }
}

view Cell(group: Group, column: Column) {
  <div class="entry entry-{column.name}">
    if column == :title { <Swatch group={group}/> }
    if column.total(group, desk.budget.base.terms()) is some(total) {
      <span class="loaded-total">
        {total}
        <small>
          if column == :count {
            if group.size() == 1 { " parcel" } else { " parcels" }
          } else {
            " total"
          }
        </small>
      </span>
    } else {
      <Field
        entry={:cell(group.id, column)}
        id="cell-{column.name}-{group.id}"
        label="{column.label}: {group.name}"
        placeholder={placeholder_of(desk.budget.base, group, column)}
      />
    }
  </div>
}

view RemoveButton(group: Group) {
  <button
    class="icon ghost small screen-only"
    aria-label="Remove {group.name}"
    on.click={await editing.remove_group(group.id)}
  >
    <Icon name={icons.trash_2}/>
  </button>
}

view LiftedCapNotes(base: TaxBase) {
  notes = base.groups.filter_map(group => lifted_cap_note(group, base.terms()))

  if notes.is_empty() { return }

  <div class="alert" role="note">
    <div class="notes">
      for i, note in notes key i { <p>{note}</p> }
    </div>
  </div>
}

fn lifted_cap_note(group: Group, terms: Terms) -> Text? {
  lifted = group.count_where(it => it.cap_in_force(terms) != it.cap)
  match lifted {
    0 => none
    _ if not group.is_loaded() =>
      "{group.name} paid nothing last year, so it has no cap this year. A cap would hold its bills "
        + "at $0."
    1 => "1 parcel in {group.name} paid nothing last year, so it has no cap this year."
    else =>
      "{lifted.with_commas()} parcels in {group.name} paid nothing last year, so they have no "
        + "cap this year."
  }
}
