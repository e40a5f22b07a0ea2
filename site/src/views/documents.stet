// The tabs, and the invoice that's chosen.
import icons { Icon }
import widgets/dialog
import widgets/tabs
import ../desk { Document }
import ../reading/element { Problem }
import ../selection
import ./diagram { Diagram }
import ./document_bar { DocumentBar }
import ./document_pane { DocumentPane }
import ./guide { GuideButton }
import ./inspector { Inspector }
import ./summary { Summary }

pub view Documents(current: Document) {
  <DocumentBar open_id={current.id}>
    <button class="ghost small" aria-label="Close this invoice" on.click={await close(current)}>
      <Icon name={icons.x}/><span class="wide-only">"Close"</span>
    </button>
  </DocumentBar>
  <tabs.Panel id="documents"><Workspace key={current.id} document={current}/></tabs.Panel>
}

// A file may be opened while the question is up, so this goes by the id and not by what's current.
fn close(take document: Document) {
  if document.has_unsaved_changes() {
    is_sure = await dialog.confirm(
      "Close this copy and lose your changes?",
      detail: "To keep them, download its XML first.",
      accept: "Close the copy",
      decline: "Keep editing",
      is_destructive: true,
    )
    if not is_sure { return }
  }

  desk.close(document.id)
}

view Workspace(document: Document) {
  is_copy = document.origin == :edited_copy

  <div class="workspace" class.editing={is_copy}>
    match document.outcome {
      :checked(report) => <Summary report={report} is_copy={is_copy}/>
      :unreadable(problem) => <Unreadable problem={problem}/>
    }
    // This is outside the match, so that the editor stays while its XML is half typed.
    if is_copy or not document.xml.is_blank() { <DocumentPane document={document}/> }
    if document.outcome is :checked(report) {
      <Diagram report={report}/>
      if selection.selected is some(selected) {
        <Inspector report={report} xml={document.xml} selected={selected}/>
      }
    }
  </div>
}

view Unreadable(problem: Problem) {
  <section class="unreadable" role="alert" data-standing="mistake">
    <h2>"This file couldn't be checked"</h2>
    <p>
      if problem.line is some(line) { "Line {line}: " } {problem.message}
    </p>
    <GuideButton class="link">"See the format that the page reads"</GuideButton>
  </section>
}
