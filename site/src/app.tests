import json
import test_tabs { css, open_tab }
import ./examples { group }
import ./fixtures { town }
import ./rules/amounts { max_amount }
import ./rules/budget { Budget }
import ./rules/roll { Roll }
import ./views/readings { levy, rates, sums }
import ./views/steps { open_budget }

with test_tabs

// These figures were worked out separately, by trying every rate.
test "the page opens on a solved example" {
  tab = open_tab("/")
  expect rates(tab) == ["12.333", "11.705", "14.250"]
}

test "the page fits a phone" {
  tab = open_tab("/")
  tab.resize(390, 800)
  expect not tab.overflows_horizontally(css("html"))
}

test "a saved budget that breaks the rules gives way to the example, and the page says so" {
  tab = open_tab("/")
  tab.store(:local, "budget", json.encode(town()).replace(`"id":1`, `"id":0`))
  tab.reload()
  expect tab.value("City") == "Alder Falls"
  expect tab.has_text(css("main"), "The budget that was saved in this browser can’t be read")
}

test "a budget that was saved before there were parcels opens with the same figures" {
  saved = `{"name":"Testbury","target":244530.00,"collection":95.00,"precision":{"unit":"per_thousa`
    + `nd","places":3},"roll":{"last_rate":10.000000,"groups":[{"id":0,"name":"Homes","count":1`
    + `00,"typical":{"before":{"value":200000.00,"exemption":20000.00},"now":{"value":300000.00`
    + `,"exemption":30000.00},"cap":5.00}},{"id":1,"name":"Shops","count":10,"typical":{"before`
    + `":{"value":500000.00,"exemption":0.00},"now":{"value":600000.00,"exemption":0.00},"cap":`
    + `20.00}},{"id":2,"name":"Plant","count":1,"typical":{"before":{"value":2000000.00,"exempt`
    + `ion":0.00},"now":{"value":1600000.00,"exemption":0.00}}}]},"ceiling":9.500000}`
  tab = open_tab("/")
  tab.store(:local, "budget", saved)
  tab.reload()
  expect rates(tab) == ["9.000", "8.027", "10.000"]
  expect levy(tab) == "$257,400.00" and tab.value("Properties: Homes") == "100"
  expect tab.value("Minimum bill") == ""
}

test "the largest levy is solved to the cent" {
  var budget = Budget { ..town(), target: max_amount, collection: 0.01 }
  budget.precision.places = 6
  budget.roll.groups = List.filled_by(50, id => group(id, "Ward {id}", 1, (max_amount, max_amount)))
  expect sums(open_budget(budget))[..2] == ["$250,000,000,000,000.00", "$25,000,000,000.00"]
}

test "a budget of zeros still draws every section" {
  roll = Roll { last_rate: 0, groups: [group(0, "Marsh", 1, (0, 0), cap: 0)] }
  tab = open_budget(Budget { ..town(), target: 0, roll })
  expect tab.count(css("main > section")) == 5 and tab.texts(css(".lane .due")) == ["$0.00"]
}

test "random use never breaks the page" {
  set_time_limit(120s)
  open_budget(town()).run_random_steps(80)
}
