import json
import test_tabs { BrowserTab, open_tab }
import ../rules/budget { Budget }

pub fn open_budget(budget: Budget) -> BrowserTab {
  tab = open_tab("/")
  tab.store(:local, "budget", json.encode(budget))
  tab.reload()
  tab
}

pub fn enter(tab: BrowserTab, label: Str, text: Str) {
  tab.type(label, text)
  tab.press("enter")
}
