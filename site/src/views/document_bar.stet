// A tab for each open invoice, and a menu of those whose tabs don't fit.
import icons { Icon }
import widgets/menus
import widgets/tabs
import ../desk
import ../tab_row { Tab, hidden_tabs, tally_of }
import ./marks { Mark }

// The page's greatest width, and how much of it goes to the margins and to Close.
const page_pixels = 1600
const taken_pixels = 140

// `children` stand at the end of the bar.
pub view DocumentBar(open_id: Int, children: view()) {
  var window_pixels = Window.size().0
  live row = desk.documents.map(it => Tab {
    id: it.id,
    title: "{it.origin.prefix}{it.name}",
    outcome: it.outcome,
  })

  live hidden = hidden_tabs(@row, open_id, min(@window_pixels, page_pixels) - taken_pixels)

  task follow_window {
    loop {
      await Window.wait_for(["resize"])
      @window_pixels = Window.size().0
    }
  }

  <div class="document-bar">
    // The hidden tabs are items too, so that the arrow keys go through every file.
    <tabs.Tabs
      id="documents"
      aria-label="Open invoices"
      items={@row.map(tab => tab.id)}
      selected={open_id}
      on.select={desk.show(value)}
    >
      view label(id) {
        if @row.first_where(tab => tab.id == id) is some(tab) {
          <Label tab={tab} is_hidden={@hidden.any(it => it.id == id)}/>
        }
      }
    </tabs.Tabs>
    if not @hidden.is_empty() { <HiddenMenu hidden={@hidden}/> }
    children()
  </div>
}

view HiddenMenu(hidden: List<Tab>) {
  live tally = tally_of(hidden)

  <menus.Menu
    class="ghost small hidden-files"
    data-standing={if @tally.is_clean() { "right" } else { "mistake" }}
  >
    view label() {
      <span>{@tally.label()}</span><Icon name={icons.chevron_down}/>
    }
    for tab in hidden {
      <menus.MenuItem on.click={desk.show(tab.id)}><Label tab={tab}/></menus.MenuItem>
    }
  </menus.Menu>
}

view Label(tab: Tab, is_hidden: Bool = false) {
  match tab.outcome {
    :unreadable(_) => <Icon name={icons.file_x}/>
    :checked(report) if report.traces.is_empty() => <Mark standing={:right}/>
    :checked(report) => <Mark standing={:mistake} number={report.traces.size}/>
  }
  <span class="name" class.no-room={is_hidden}>{tab.title}</span>
}
