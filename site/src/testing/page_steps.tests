// The steps that several page tests take, and what they read back.
import test_tabs { BoundingBox, BrowserTab, css, open_tab }
import ../samples { Sample }

pub fn drop(tab: BrowserTab, name: Str, contents: [u8]) {
  tab.add_file(name, "application/xml", contents)
  tab.drop_files(css(".top-bar"), [name])
}

// The file is called a.xml. `window` is a width and a height.
pub fn open_xml(xml: [u8], window: (Int, Int)? = none) -> BrowserTab {
  tab = open_tab("/")
  if window is some((width, height)) { tab.resize(width, height) }
  drop(tab, "a.xml", xml)
  tab
}

pub fn open_sample(sample: Sample) -> BrowserTab {
  tab = open_tab("/")
  tab.click("Samples")
  tab.click(sample.title)
  tab
}

// Clicks an amount on the invoice, by its figure's name.
pub fn inspect(tab: BrowserTab, name: Str) { tab.click(css(".paper [aria-label^='{name}:']")) }

// The label of the field in which a copy is edited.
pub const editor = "The copy's XML"

pub fn edit_copy(tab: BrowserTab) {
  tab.click("XML")
  tab.click("Edit a copy")
}

// All that the summary says: the headline, each mistake and each warning, and the two amounts due.
pub fn findings(tab: BrowserTab) -> List<Text> {
  tab.texts(css(".summary :is(h2, li p, .unchecked, .flat-basis, dd)"))
}

// What stands in the summary's place if the file is refused.
pub fn reason_shown(tab: BrowserTab) -> Text {
  [reason] = tab.texts(css(".unreadable p")) else panic("the file wasn't refused")
  reason
}

// The figures that the diagram shows as carried.
pub fn carriers(tab: BrowserTab) -> List<Text> {
  tab.texts(css(".box[data-standing=carried] .name"))
}

// In German, and then in English.
pub fn letters(tab: BrowserTab) -> (Text, Text) {
  tab.click("Write to the supplier")
  both = ["Deutsch", "English"].map(language => {
    tab.click(language)
    tab.texts(css(".wording p"))[0]
  })

  tab.click("Done")
  (both[0], both[1])
}

pub fn is_within(inner: BoundingBox, outer: BoundingBox) -> Bool {
  outer.x <= inner.x
    and inner.x + inner.width <= outer.x + outer.width
    and outer.y <= inner.y
    and inner.y + inner.height <= outer.y + outer.height
}
