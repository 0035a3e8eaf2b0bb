// A typical bill from each group, and the reasons that the chosen one changed.
import widgets/tabs
import ../rules/group { GroupId }
import ../rules/report { Report }
import ../show
import ../story
import ./receipt { Receipt }
import ./swatch { GroupName }

pub view Bills(report: Report) {
  var chosen: GroupId? = none

  first = report.lines.first() else return
  shown = report.lines.first_where(line => line.group.id == @chosen) else first

  <section id="bills" aria-label="Sample bills">
    <hgroup>
      <h2>"Sample bills"</h2>
      <p>
        if story.break_even(report) is some(rule) { "{rule} " }
        <span class="screen-only">"Choose a group to see what moved its bill."</span>
      </p>
    </hgroup>
    <div class="samples">
      <tabs.Tabs
        id="samples"
        class="choices"
        aria-label="Groups’ bills"
        is_vertical
        items={report.lines}
        selected={shown}
        on.select={@chosen = value.group.id}
      >
        view label(line) {
          <span>
            <GroupName group={line.group}/>
            if line.sample.number is some(number) {
              <small class="number">"Parcel {number}"</small>
            }
          </span>
          <span class="amount">{show.money(line.bill.due)}</span>
          <span
            class="amount"
            class.rise={line.bill.change() > 0}
            class.fall={line.bill.change() < 0}
          >
            {show.growth(line.bill.last, line.bill.due)}
          </span>
        }
      </tabs.Tabs>
      <tabs.Panel id="samples" class="panel sample">
        whose = shown.sample.number.map(number => "parcel {number}") else "a typical bill"
        <Receipt
          title="{shown.group.name}: {whose}"
          report={report}
          property={shown.sample.property}
        />
      </tabs.Panel>
    </div>
  </section>
}
