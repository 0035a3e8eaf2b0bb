// What the page tests read off the page.
import test_tabs { BrowserTab, css }

fn only_text(tab: BrowserTab, selector: Str) -> Text {
  texts = tab.texts(css(selector))
  expect texts.size == 1
  texts[0]
}

pub fn headline(tab: BrowserTab) -> Text { only_text(tab, ".answer h2") }

// Whether the headline, or a sentence under it, has these words.
pub fn says(tab: BrowserTab, words: Str) -> Bool { tab.has_text(css(".answer hgroup"), words) }

pub fn rate(tab: BrowserTab) -> Text { only_text(tab, ".chosen dt + dd") }

// The answer's rate, the revenue-neutral rate and last year's.
pub fn rates(tab: BrowserTab) -> List<Text> { tab.texts(css(".rates dt + dd")) }

// The levy, what's collected, what's needed, and the shortfall or what's left over.
pub fn sums(tab: BrowserTab) -> List<Text> { tab.texts(css(".sums dd")) }

pub fn levy(tab: BrowserTab) -> Text { sums(tab)[0] }

pub fn group_names(tab: BrowserTab) -> List<Text> { tab.texts(css(".lane .group-name")) }

// Each row of the bill that's explained in a section, with its title, its detail and its amount.
pub fn receipt(tab: BrowserTab, section: Str) -> List<Text> {
  tab.texts(css("{section} .receipt-row")).map(row => row.words().list().join(" "))
}

pub fn parcel_receipt(tab: BrowserTab, number: Str) -> List<Text> {
  tab.type("Find a parcel", number)
  receipt(tab, "#finder")
}

// Where an element's own style puts it, or how large it makes it, to a tenth of a percent.
pub fn percent_of(tab: BrowserTab, selector: Str, property: Str) -> F64? {
  style = try tab.attribute(css(selector), "style")
  rest = try style.cut_text("{property}: ").1
  (try rest.cut('%').0.to_float()).round_to(1)
}
