// Looks up one resident's bill.
import unicode
import ../rules/report { Report }
import ./receipt { Receipt }

pub view Finder(report: Report) {
  var typed = ""
  live number = unicode.trim(@typed)
  live found = report.budget.base.find(@number)

  // It outlasts the roll while it has a number, to say that the parcel has gone.
  if not report.budget.base.has_parcels() and @typed.is_empty() { return }

  <section id="finder" class.screen-only={@number.is_empty()} aria-label="A parcel’s bill">
    <header>
      <h2>"Find a parcel"</h2>
      <input
        class="screen-only"
        aria-label="Find a parcel"
        placeholder="Parcel number"
        autocomplete="off"
        spellcheck="false"
        value={edit @typed}
      />
    </header>
    <div role="status">
      if @found is some((group, parcel)) {
        <div class="panel">
          <Receipt
            title="Parcel {parcel.number}, in {group.name}"
            report={report}
            property={group.property_of(parcel)}
          />
        </div>
      } else if not @number.is_empty() {
        <p>"There’s no parcel {@number}."</p>
      }
    </div>
  </section>
}
