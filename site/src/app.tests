import json
import test_tabs { css, open_tab }
import ./examples { group }
import ./fixtures { town }
import ./rules/amounts { max_amount }
import ./rules/budget { Budget }
import ./rules/tax_base { TaxBase }
import ./views/readings { levy, rates, sums }
import ./views/steps { enter, open_budget, open_saved }

with test_tabs

// These figures were worked out separately, by trying every rate.
test "the page opens on a solved example" {
  tab = open_tab("/")
  expect rates(tab) == ["12.333", "11.705", "14.250"]
}

test "the page fits a phone" {
  tab = open_tab("/")
  tab.resize(390, 800)
  expect not tab.overflows_horizontally(css("html"))
}

test "a saved budget that breaks the rules gives way to the example, and the page says so" {
  tab = open_saved(json.encode(town()).replace(`"id":1`, `"id":0`))
  expect tab.value("City") == "Alder Falls"
  expect tab.has_text(css("main"), "The budget that was saved in this browser can’t be read")
}

test "a budget that was saved before there were parcels opens with the same figures" {
  saved = `{"name":"Testbury","target":244530.00,"collection":95.00,"precision":{"unit":"per_thousa`
    + `nd","places":3},"roll":{"last_rate":10.000000,"groups":[{"id":0,"name":"Homes","count":1`
    + `00,"typical":{"before":{"value":200000.00,"exemption":20000.00},"now":{"value":300000.00`
    + `,"exemption":30000.00},"cap":5.00}},{"id":1,"name":"Shops","count":10,"typical":{"before`
    + `":{"value":500000.00,"exemption":0.00},"now":{"value":600000.00,"exemption":0.00},"cap":`
    + `20.00}},{"id":2,"name":"Plant","count":1,"typical":{"before":{"value":2000000.00,"exempt`
    + `ion":0.00},"now":{"value":1600000.00,"exemption":0.00}}}]},"ceiling":9.500000}`
  tab = open_saved(saved)
  expect rates(tab) == ["9.000", "8.027", "10.000"]
  expect levy(tab) == "$257,400.00" and tab.value("Properties: Homes") == "100"
  expect tab.value("Minimum bill") == ""
}

// Two loaded groups, a typed one, a minimum and a ceiling.
const saved_with_roll = `{"name":"Your city","target":9400.00,"collection":100.00,"precision":{`
  + `"unit":"per_thousand","places":3},"roll":{"last_rate":10.000000,"groups":[{"id":0,"name":`
  + `"Homes","count":1,"typical":{"before":{"value":0.00,"exemption":0.00},"now":{"value":0.00,`
  + `"exemption":0.00},"cap":5.00},"parcels":[["101",2,200000.00,0.00,300000.00,0.00,null],["102",`
  + `3,250000.00,0.00,275000.00,0.00,2400.00]]},{"id":1,"name":"Shops","count":1,"typical":{`
  + `"before":{"value":0.00,"exemption":0.00},"now":{"value":0.00,"exemption":0.00}},"parcels":[[`
  + `"201",4,510000.00,10000.00,540000.00,20000.00,null]]},{"id":2,"name":"Lots","count":10,`
  + `"typical":{"before":{"value":2000.00,"exemption":500.00},"now":{"value":3000.00,"exemption":`
  + `1000.00},"cap":100.00,"billed":12.00}}],"minimum":50.00},"ceiling":8.550000}`

test "a budget that was saved with a roll opens, and is saved again in the same layout" {
  tab = open_saved(saved_with_roll)
  expect rates(tab) == ["8.550", "9.032", "10.000"] and levy(tab) == "$9,137.25"
  enter(tab, "City", "Newtown")
  expect tab.stored(:local, "budget") == saved_with_roll.replace("Your city", "Newtown")
}

test "a saved group that totals over $5 trillion isn't opened, whether it's typed or loaded" {
  (value, too_much) = each((":3000.00", ":500000000000.01"), ("300000.00", "5000000000000.00"))
  expect open_saved(saved_with_roll.replace(value, too_much)).is_visible(css("#unreadable"))
}

test "the largest levy is solved to the cent" {
  var budget = Budget { ..town(), target: max_amount, collection: 0.01 }
  budget.precision.places = 6
  budget.base.groups = List.filled_by(50, id => group(id, "Ward {id}", 1, (max_amount, max_amount)))
  expect sums(open_budget(budget))[..2] == ["$250,000,000,000,000.00", "$25,000,000,000.00"]
}

test "a budget of zeros still draws every section" {
  base = TaxBase { last_rate: 0, groups: [group(0, "Marsh", 1, (0, 0), cap: 0)] }
  tab = open_budget(Budget { ..town(), target: 0, base })
  expect tab.count(css("main > section")) == 5 and tab.texts(css(".lane .due")) == ["$0.00"]
}

test "random use never breaks the page" {
  set_time_limit(120s)
  open_budget(town()).run_random_steps(80)
}
