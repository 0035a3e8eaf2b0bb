import icons { Icon }
import widgets/dialog
import ./desk
import ./views/answer { Answer }
import ./views/bills { Bills }
import ./views/burden { Burden }
import ./views/climb { Climb }
import ./views/groups { Groups }
import ./views/settings { Settings }
import ./views/toolbar { Toolbar }

view Page() {
  <div class="app">
    <header class="masthead">
      <h1><Icon name={icons.landmark}/>"Setting the Property Tax Rate"</h1>
      <Toolbar/>
    </header>
    <div class="workspace">
      <Settings/>
      <main>
        <Answer report={desk.report}/>
        if not desk.report.lines.is_empty() {
          <Climb report={desk.report}/>
          <Bills report={desk.report}/>
          <Burden report={desk.report}/>
        }
        <Groups/>
      </main>
    </div>
    <dialog.ConfirmDialog/>
  </div>
}
