import icons { Icon }
import widgets/dialog
import ./desk
import ./printer { BrowserPrinter, Printer }
import ./saving
import ./views/answer { Answer }
import ./views/bills { Bills }
import ./views/burden { Burden }
import ./views/climb { Climb }
import ./views/finder { Finder }
import ./views/groups { Groups }
import ./views/settings { Settings }
import ./views/toolbar { Toolbar }
import ./views/typing

with Printer = BrowserPrinter {}

// No handler saves without first seeing whether that would replace another tab's work.
claim before Storage.set(_, _, _) {
  saving.saved_budget.may_replace_other_tabs_work returned true
}

view Page() {
  <div class="app" on.mousedown={typing.hold_focus(event)} on.mouseup={typing.release_focus()}>
    <header class="masthead">
      <h1><Icon name={icons.landmark}/>"Setting the Property Tax Rate"</h1>
      <Toolbar/>
    </header>
    <div class="workspace">
      <Settings/>
      <main>
        if desk.is_unreadable {
          <p id="unreadable" class="alert warning" role="alert">
            "The budget that was saved in this browser can’t be read, so this is an example. If "
            "you change it, the old text is kept in the browser’s storage as “budget.unread”."
          </p>
        }
        <Answer report={desk.report}/>
        if not desk.report.lines.is_empty() {
          <Climb report={desk.report}/>
          <Bills report={desk.report}/>
        }
        <Finder report={desk.report}/>
        if not desk.report.lines.is_empty() { <Burden report={desk.report}/> }
        <Groups/>
      </main>
    </div>
    <dialog.ConfirmDialog/>
  </div>
}
