import test_tabs { open_tab }

pub data FakePrinter {}

pub FakePrinter is Printer {
  fn open_dialog(self) {}
}

test "Print opens the print dialog" with test_tabs, Printer = FakePrinter {} {
  tab = open_tab("/")
  expect Printer.open_dialog.calls.size == 0
  tab.click("Print")
  expect Printer.open_dialog.calls.size == 1
}
