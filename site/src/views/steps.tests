// What the page tests do on the page.
import json
import test_tabs { BrowserTab, css, open_tab, wait }
import ../examples { Example }
import ../rules/budget { Budget }

pub fn open_saved(text: Str) -> BrowserTab {
  tab = open_tab("/")
  tab.store(:local, "budget", text)
  tab.reload()
  tab
}

pub fn open_budget(budget: Budget) -> BrowserTab { open_saved(json.encode(budget)) }

pub fn open_example(example: Example) -> BrowserTab { open_budget(examples.budget(example)) }

pub fn enter(tab: BrowserTab, label: Str, text: Str) {
  tab.type(label, text)
  tab.press("enter")
}

// `answer` is the button to press, if the page should ask before it replaces the budget.
pub fn start_from(tab: BrowserTab, title: Str, answer: Text? = none) {
  tab.click("Start from")
  tab.click(title)
  if answer is some(button) { tab.click(button) }
}

pub fn choose_file(tab: BrowserTab, bytes: [u8], name: Str = "roll.csv") {
  tab.add_file(name, "text/csv", bytes)
  tab.type(css("#loader input"), name)
}

// Chooses a good file, and agrees to replace the groups.
pub fn load_roll(tab: BrowserTab, file: Str) {
  choose_file(tab, file)
  tab.click("Replace them")
}

pub fn open_alder_falls(needing: Str) -> BrowserTab {
  tab = open_tab("/")
  enter(tab, "Revenue needed", needing)
  tab
}

// Alder Falls, with the roll in `file`.
pub fn open_roll(file: Str, needing: Str = "38,000") -> BrowserTab {
  tab = open_alder_falls(needing)
  load_roll(tab, file)
  tab
}

pub fn last_download(tab: BrowserTab) -> List<Text> {
  file = tab.downloads().last() else panic("nothing was downloaded")
  expect file.name == "bills.csv"
  (file.body.strip_prefix("\u{feff}")?.utf8() else panic("it isn't marked as UTF-8")).lines()
    .map(it => Text(it))
}

pub fn download(tab: BrowserTab) -> List<Text> {
  tab.click("Download bills")
  last_download(tab)
}

// A person's click takes long enough for the page to be redrawn in the middle of it.
pub fn click_slowly(tab: BrowserTab, target: Str) {
  tab.point_at(target, 8.0, 8.0)
  tab.pointer_down()
  wait(100ms)
  tab.pointer_up()
}
