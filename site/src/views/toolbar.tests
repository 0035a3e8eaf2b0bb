import test_tabs { css, open_tab, role }
import ../fixtures { town }
import ./readings { headline }
import ./steps { enter, open_budget }

with test_tabs

test "opening an example and removing a group can be undone and redone" {
  tab = open_budget(town())
  tab.click("Remove Homes")
  expect tab.is_disabled("Redo")
  tab.click("Start from")
  tab.click("Port Merrin")
  tab.click("Replace it")
  expect headline(tab).contains("The caps leave Port Merrin")
  tab.click("Undo")
  tab.click("Undo")
  expect tab.is_visible("levied $250,000") and tab.is_disabled("Undo")
  tab.click("Redo")
  tab.reload()
  expect tab.is_visible("levied $70,000")
}

test "each example opens its own city" {
  tab = open_budget(town())
  (title, city) = each(
    ("Alder Falls", "Alder Falls"),
    ("Cedar Mesa", "Cedar Mesa"),
    ("Your own city", "Your city"),
  )
  tab.click("Start from")
  tab.click(title)
  tab.click("Replace it")
  expect tab.value("City") == city
}

test "an entry that changes nothing, or is refused, leaves nothing to undo" {
  tab = open_budget(town())
  enter(tab, "Expected collection", "95.0")
  enter(tab, "Revenue needed", "plenty")
  expect tab.is_disabled("Undo")
}

test "two tabs keep each other's entries, and can't undo them" {
  first = open_budget(town())
  second = open_tab("/")
  first.type("City", "Newtown")
  enter(second, "Expected collection", "90")
  first.press_in("City", "enter")
  expect first.is_visible("Collected at 90%")
  expect second.value("City") == "Newtown" and second.is_disabled("Undo")
}

test "looking at an example in a second tab doesn't erase the first tab's city" {
  first = open_budget(town())
  second = open_tab("/")
  second.click("Start from")
  second.click("Port Merrin")
  second.close()
  first.reload()
  expect first.value("City") == "Testbury"
}

test "a budget with any entry of the analyst's is only replaced if they agree" {
  set_time_limit(120s)
  tab = open_tab("/")
  match each("setting", "cell", "decimals", "added", "removed") {
    "setting" => enter(tab, "Expected collection", "90")
    "cell" => enter(tab, "Last bill: Shops", "9,000")
    "decimals" => tab.type("Decimals", "2")
    "added" => tab.click("Add a group")
    else => tab.click("Remove Shops")
  }

  own = tab.stored(:local, "budget")
  tab.reload()
  tab.click("Start from")
  tab.click(each("Alder Falls", "Your own city"))
  expect tab.stored(:local, "budget") == own and tab.is_visible(role(:dialog))

  answer = each("Keep it", "Replace it")
  tab.click(answer)
  expect (tab.stored(:local, "budget") == own) == (answer == "Keep it")
}

test "an example that hasn't been changed is replaced without a question" {
  tab = open_budget(examples.budget(Example.all[each(0..Example.all.size)]))
  tab.click("Start from")
  tab.click("Port Merrin")
  expect tab.value("City") == "Port Merrin" and not tab.is_visible(role(:dialog))
}
