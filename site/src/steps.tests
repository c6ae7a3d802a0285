// Steps and questions that the page tests share.
import test_tabs { BrowserTab, css }

// Types into a field and leaves it, as a person would before looking at the result.
pub fn fill(tab: BrowserTab, label: Str, text: Str) {
  tab.type(label, text)
  tab.press("enter")
}

// Browsers disagree about which space comes before "PM".
pub fn read(tab: BrowserTab, selector: Str) -> List<Text> {
  tab.texts(css(selector)).map(text => text.replace("\u{202f}", " "))
}

pub fn finding(tab: BrowserTab) -> List<Text> { read(tab, ".finding > *") }

// The names that screen readers are given for the matching elements, which are siblings.
pub fn labels(tab: BrowserTab, selector: Str) -> List<Text> {
  List.filled_by(tab.count(css(selector)), position => {
    label = tab.attribute(css("{selector}:nth-child({position + 1})"), "aria-label") else ""
    label.replace("\u{202f}", " ")
  })
}

// Fills in an open dialog's fields, by their labels, and presses Save.
pub fn save(tab: BrowserTab, entries: [(Str, Str)]) {
  for (label, text) in entries { tab.type(label, text) }
  tab.click("Save")
}
