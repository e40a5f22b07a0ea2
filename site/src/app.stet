import icons { Icon }
import uploads
import widgets/dialog
import widgets/menus
import widgets/tooltips
import ./desk
import ./samples { Sample }
import ./selection
import ./views/documents { Documents }
import ./views/guide { GuideButton }

view Page() {
  <uploads.DropZone
    class="app"
    on.files={desk.open_files(value)}
    on.keydown.escape={selection.close()}
  >
    <header class="top-bar">
      <h1><Icon name={icons.receipt_euro}/>"Electronic Invoice Opened"</h1>
      <p class="muted wide-only">"Drop an XML invoice anywhere. It never leaves this computer."</p>
      <GuideButton class="ghost">"Guide"</GuideButton>
      <SampleMenu/>
      <uploads.FileButton accept=".xml,text/xml,application/xml" on.files={desk.open_files(value)}>
        <Icon name={icons.folder_open}/>"Open XML"
      </uploads.FileButton>
    </header>
    <main tabindex="-1">
      if desk.current is some(document) { <Documents current={document}/> } else { <Welcome/> }
    </main>
    <dialog.ConfirmDialog/>
    <tooltips.Tooltips/>
  </uploads.DropZone>
}

view SampleMenu() {
  <menus.Menu class="ghost">
    view label() { "Samples"<Icon name={icons.chevron_down}/> }
    for sample in Sample.all {
      <menus.MenuItem on.click={desk.open_sample(sample)}>{sample.title}</menus.MenuItem>
    }
  </menus.Menu>
}

view Welcome() {
  <div class="empty welcome">
    <Icon name={icons.file_code}/>
    <h2>"Drop an XML invoice here"</h2>
    <p>"You'll see it as an ordinary invoice, with every figure checked. Or try a sample:"</p>
    <div class="row">
      for sample in Sample.all {
        <button on.click={desk.open_sample(sample)}>{sample.title}</button>
      }
    </div>
  </div>
}
