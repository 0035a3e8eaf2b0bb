// Loads the assessor's roll, and says what came of it.
import icons { Icon }
import uploads
import ../desk { Load }
import ../header { Heading }
import ../refusal { Refusal }
import ../replacing
import ../rules/parcel { max_parcels }

pub view Loader() {
  var chosen: File? = none

  // The button replaces its field after each choice, which can withdraw a question that its handler
  // has asked. So the loading is left to a task.
  task load_chosen {
    run while @chosen is some(file)
    await replacing.load_roll(file)

    // Other groups make the report above this longer or shorter.
    await next_draw()
    Window.scroll_into_view("loader")
    @chosen = none
  }

  <div id="loader" class="loader panel screen-only">
    <uploads.FileButton accept=".csv,text/csv" multiple={false} on.files={@chosen = value.first()}>
      <Icon name={icons.upload}/>"Load a roll"
    </uploads.FileButton>
    <p class="muted">
      "Replace the groups with a CSV file of up to {max_parcels.with_commas()} parcels, one to a row. "
      "Its first row names the columns, in any order. Required: "
      <b>{headings(is_required: true)}</b> ". Optional: " <b>{headings(is_required: false)}</b> "."
    </p>
    if replacing.refused is some((file_name, refusal)) {
      <Refused file_name={file_name} refusal={refusal}/>
    } else if desk.origin.load is some(load) {
      <p class="loaded" role="status">
        <span>"Loaded {load.parcels.with_noun("parcel", "parcels")} from {load.file_name}."</span>
        if not load.ignored.is_empty() {
          " " <strong id="ignored">{ignoring(load.ignored)}</strong>
        }
      </p>
    }
    if desk.origin.load is some(load) { <Unmatched load={load}/> }
    if desk.is_unsaved and desk.budget.base.has_parcels() {
      <p id="unkept" class="alert warning" role="alert">
        "This browser couldn’t keep the roll as it stands. You can go on working with it here, but "
        "a reload or another tab will have the budget that was last saved."
      </p>
    }
  </div>
}

fn headings(is_required: Bool = true) -> Text {
  Heading.all.filter(it => it.is_required == is_required).map(it => it.label).join(", ")
}

fn ignoring(names: [Text]) -> Text {
  "Ignored {names.size.with_noun("column", "columns")}: {names.map(it => "“{it}”").join(", ")}."
}

view Refused(file_name: Str, refusal: Refusal) {
  <div id="refused" class="alert danger" role="alert">
    <div>
      <p><b>"{file_name} wasn’t loaded, and nothing has changed."</b> " {refusal.reason}"</p>
      if not refusal.bad_rows.is_empty() {
        <ul>
          for bad in refusal.bad_rows {
            <li>
              for i, fault in bad.faults key i {
                column = fault.column.map(it => ", {it}") else ""
                <div>"Row {bad.row}{column}: {fault.message}"</div>
              }
            </li>
          }
        </ul>
      }
    </div>
  </div>
}

view Unmatched(load: Load) {
  names = desk.budget.base.groups
    .filter(it => load.unmatched.has(it.id) and it.is_loaded() and it.cap is none)
    .map(it => it.name)

  if names.is_empty() { return }

  <p id="unmatched" class="alert warning" role="status">
    "No match among the old groups, and so no cap: {names.join("; ")}."
  </p>
}
