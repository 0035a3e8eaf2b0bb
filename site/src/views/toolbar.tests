import test_tabs { open_tab, role }
import ../fixtures { town }
import ./readings { headline }
import ./steps { enter, open_budget, start_from }

with test_tabs

test "opening an example and removing a group can be undone and redone" {
  tab = open_budget(town())
  tab.click("Remove Homes")
  expect tab.is_disabled("Redo")
  start_from(tab, "Port Merrin", answer: "Replace it")
  expect headline(tab).contains("The caps leave Port Merrin")
  tab.click("Undo")
  tab.click("Undo")
  expect tab.is_visible("levied $250,000") and tab.is_disabled("Undo")
  tab.click("Redo")
  tab.reload()
  expect tab.is_visible("levied $70,000")
}

test "each example opens its own city" {
  tab = open_budget(town())
  (title, city) = each(
    ("Alder Falls", "Alder Falls"),
    ("Cedar Mesa", "Cedar Mesa"),
    ("Your own city", "Your city"),
  )
  start_from(tab, title, answer: "Replace it")
  expect tab.value("City") == city
}

test "an entry that changes nothing, or is refused, leaves nothing to undo" {
  tab = open_budget(town())
  enter(tab, "Expected collection", "95.0")
  enter(tab, "Revenue needed", "plenty")
  expect tab.is_disabled("Undo")
}

test "a budget with any entry of the analyst's is only replaced if they agree" {
  set_time_limit(120s)
  tab = open_tab("/")
  match each("setting", "cell", "decimals", "added", "removed") {
    "setting" => enter(tab, "Expected collection", "90")
    "cell" => enter(tab, "Last bill: Shops", "9,000")
    "decimals" => tab.type("Decimals", "2")
    "added" => tab.click("Add a group")
    else => tab.click("Remove Shops")
  }

  own = tab.stored(:local, "budget")
  tab.reload()
  start_from(tab, each("Alder Falls", "Your own city"))
  expect tab.stored(:local, "budget") == own and tab.is_visible(role(:dialog))

  answer = each("Keep it", "Replace it")
  tab.click(answer)
  expect (tab.stored(:local, "budget") == own) == (answer == "Keep it")
}

test "an example that hasn't been changed is replaced without a question" {
  tab = open_budget(examples.budget(Example.all[each(0..Example.all.size)]))
  start_from(tab, "Port Merrin")
  expect tab.value("City") == "Port Merrin" and not tab.is_visible(role(:dialog))
}
