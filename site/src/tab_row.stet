// Which tabs there's no room for, and what has to be said of them.
import ./reading/outcome { Outcome }
import ./rules/arithmetic { adds_up }

// These only have to be near, since views/document_bar.css squeezes the names if they're too low.
const letter_pixels = 7
const mark_and_gap_pixels = 52
const widest_name_pixels = 384
const menu_button_pixels = 300

pub data Tab { key id: Int, title: Text, outcome: Outcome }

fn Tab.pixels(self) -> Int {
  mark_and_gap_pixels + min(@title.char_count() * letter_pixels, widest_name_pixels)
}

// The open tab gets its room first, and then the others do, in order, until one doesn't fit.
pub fn hidden_tabs(row: [Tab], open_id: Int, room: Int) -> List<Tab> {
  claim every tab in result { tab.id != open_id }

  if row.sum(tab => tab.pixels()) <= room { return [] }

  var used = menu_button_pixels + (row.first_where(tab => tab.id == open_id)?.pixels() else 0)
  var hidden = List<Tab>()
  for tab in row {
    if tab.id == open_id { continue }
    used += tab.pixels()
    if used > room { hidden.push(tab) }
  }

  hidden
}

pub data Tally { files: Size, mistaken: Size, refused: Size }

pub fn tally_of(hidden: [Tab]) -> Tally {
  claim result.mistaken
    == hidden.count(tab => tab.outcome is :checked(report) and not adds_up(report.invoice))

  // A hidden file that gives no sign adds up.
  claim if result.is_clean() {
    every tab in hidden { tab.outcome is :checked(report) and adds_up(report.invoice) }
  }

  Tally {
    files: hidden.size,
    mistaken: hidden.count(tab => tab.outcome is :checked(report) and not report.traces.is_empty()),
    refused: hidden.count(tab => tab.outcome is :unreadable(_)),
  }
}

pub fn Tally.is_clean(self) -> Bool { @mistaken == 0 and @refused == 0 }

pub fn Tally.label(self) -> Text {
  var parts: List<Text> = [@files.with_noun("more file", "more files")]
  if @mistaken > 0 { parts.push("{@mistaken} with a mistake") }
  if @refused > 0 { parts.push("{@refused} refused") }
  if @is_clean() {
    parts.push(if @files == 1 { "which adds up" } else { "which all add up" })
  }

  parts.join(", ")
}
