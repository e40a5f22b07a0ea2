// Steps that several page tests take.
import test_tabs { BrowserTab, css, open_tab }
import ../samples { Sample }

pub fn drop(tab: BrowserTab, name: Str, contents: [u8]) {
  tab.add_file(name, "application/xml", contents)
  tab.drop_files(css(".top-bar"), [name])
}

pub fn open_sample(sample: Sample) -> BrowserTab {
  tab = open_tab("/")
  tab.click("Samples")
  tab.click(sample.title)
  tab
}

// Clicks an amount on the invoice, by its figure's name.
pub fn inspect(tab: BrowserTab, name: Str) { tab.click(css(".paper [aria-label^='{name}:']")) }
