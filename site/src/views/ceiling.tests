// The examples' figures under a ceiling, as the owner gave them, and the field that sets it.
import json
import test_tabs { BrowserTab, css, open_blank_tab }
import ../fixtures { town }
import ./readings { headline, levy, rate, rates, says }
import ./steps { enter, open_example }

with test_tabs

const ceiling = "Highest rate allowed"

fn rate_and_headline(tab: BrowserTab) -> Text { "{rate(tab)}: {headline(tab)}" }

test "a ceiling keeps Port Merrin's docks from making up the whole gap" {
  tab = open_example(:tight_caps)
  enter(tab, "Cap: Docks", "")
  enter(tab, ceiling, "25")
  expect rate_and_headline(tab) == "25.00: The ceiling leaves Port Merrin $2,217,338.88 short."
  expect says(tab, "The target needs 52.50 per $1,000.")
  expect tab.texts(css(".lane:last-child .due")) == ["$150,000.00"]
  expect levy(tab) == "$24,252,772.00"

  enter(tab, ceiling, "")
  expect rate_and_headline(tab).starts_with("52.50: The rate rises") and tab.is_visible("Left over")
}

test "Alder Falls' rate may equal the ceiling, and its neutral rate may be over it" {
  tab = open_example(:falling_rate)
  enter(tab, ceiling, "12.333")
  expect rate_and_headline(tab).starts_with("12.333: The rate falls")
    and tab.is_visible("Left over")

  enter(tab, ceiling, "12.3329")
  expect rate_and_headline(tab) == "12.332: The ceiling leaves Alder Falls $813.54 short."
  expect says(tab, "The target needs 12.333 per $1,000.") and tab.value(ceiling) == "12.3329"

  enter(tab, ceiling, "11")
  expect rate_and_headline(tab) == "11.000: The ceiling leaves Alder Falls $3,743,818.35 short."
  expect rates(tab) == ["11.000", "11.705", "14.250"]
}

test "Port Merrin's ceiling shares the blame with its caps, or has none" {
  tab = open_example(:tight_caps)
  enter(tab, ceiling, "19")
  expect rate_and_headline(tab)
    == "19.00: Even the highest rate allowed leaves Port Merrin $2,701,178.88 short."
  expect says(tab, "A higher rate would bring in more, but none would meet the target.")

  enter(tab, ceiling, "25")
  expect rate_and_headline(tab) == "20.58: The caps leave Port Merrin $2,573,982.72 short."
  expect not says(tab, "ceiling") and not says(tab, "allowed")
}

test "a ceiling is converted, saved, refused and undone as last year's rate is" {
  tab = open_example(:new_homes)
  expect tab.value(ceiling) == ""
  enter(tab, ceiling, "0.5")
  expect rate_and_headline(tab) == "0.5000: The ceiling leaves Cedar Mesa $501,137.80 short."
  expect says(tab, "The target needs 0.5052 per $100.")

  tab.click("Undo")
  expect tab.value(ceiling) == "" and tab.is_visible("Left over")
  tab.click("Redo")
  tab.type("Quote rates", "per $1,000")
  tab.reload()
  expect tab.value(ceiling) == "5.0000"

  enter(tab, ceiling, each("plenty", "-1"))
  expect tab.texts(css(".field-error"))
    == ["Enter a rate from 0 to 1000, with up to 6 decimals. Still using 5.0000."]
  expect rate_and_headline(tab).starts_with("5.0000: The ceiling leaves")
}

test "a refused ceiling's reason doesn't outlast the unit that it was given in" {
  tab = open_example(:new_homes)
  enter(tab, ceiling, "500")
  expect tab.has_text(css(".field-error"), "Enter a rate from 0 to 100,")
  tab.type("Quote rates", "per $1,000")
  expect tab.value(ceiling) == "" and tab.count(css(".field-error")) == 0
}

test "a budget that was saved before there were ceilings has none" {
  saved = json.encode(town()).replace(`,"ceiling":null`, "")
  expect not saved.contains("ceiling")
  tab = open_blank_tab()
  tab.store(:local, "budget", saved)
  tab.visit("/")
  expect tab.value("City") == "Testbury" and tab.value(ceiling) == ""
}
