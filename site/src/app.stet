import icons { Icon }
import ./desk
import ./views/answer { Answer }

view Page() {
  <div class="app">
    <header class="masthead">
      <h1><Icon name={icons.landmark}/>"Setting the Property Tax Rate"</h1>
    </header>
    <main>
      <Answer report={desk.report}/>
    </main>
  </div>
}
