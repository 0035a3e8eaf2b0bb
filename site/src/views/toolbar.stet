import icons { Icon }
import widgets/menus
import ../bills_file
import ../desk
import ../examples { Example }
import ../printer { Printer }
import ../replacing
import ./typing

pub view Toolbar() {
  <div class="row screen-only">
    <button
      class="ghost"
      disabled={not desk.can_go(:back) and not typing.is_under_way}
      on.click={await desk.go(:back)}
    >
      <Icon name={icons.undo_2}/>"Undo"
    </button>
    <button class="ghost" disabled={not desk.can_go(:forward)} on.click={await desk.go(:forward)}>
      <Icon name={icons.redo_2}/>"Redo"
    </button>
    <button class="ghost wide-only" on.click={Printer.open_dialog()}>
      <Icon name={icons.printer}/>"Print"
    </button>
    <button class="ghost" on.click={download_bills()}>
      <Icon name={icons.download}/>"Download bills"
    </button>
    <menus.Menu>
      view label() { "Start from" <Icon name={icons.chevron_down}/> }
      for example in Example.all {
        <menus.MenuItem aria-label={example.title} on.click={replacing.start_from(example)}>
          <div class="example">
            <div>{example.title}</div><small class="muted">{example.summary}</small>
          </div>
        </menus.MenuItem>
      }
    </menus.Menu>
  </div>
}

fn download_bills() {
  Files.download(Files.from_bytes("bills.csv", "text/csv", bills_file.write(desk.report)))
}
