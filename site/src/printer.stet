// A test can't see the browser's print dialog, so the page opens it through a port that a test can
// watch.

pub port Printer {
  open_dialog()
}

pub data BrowserPrinter {}

pub BrowserPrinter is Printer {
  fn open_dialog(self) {
    claim Window.print.calls.size == 1

    Window.print()
  }
}
