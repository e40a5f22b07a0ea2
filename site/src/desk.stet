// The invoices that are open. They're kept only in memory, and are never saved or sent anywhere.
import ./reading/element { Problem }
import ./reading/encoding { decode, encode }
import ./reading/outcome { Outcome, examine }
import ./samples { Sample }
import ./selection

const max_megabytes = 2

pub table Origin | prefix: Str {
  file           | ""
  sample         | "Sample: "
  edited_copy    | "Edited copy: "
}

pub data Document {
  key id: Int,
  name: Text,
  origin: Origin,
  xml: Text,
  // The XML as it was when the document was made or last downloaded.
  saved_xml: Text,
  outcome: Outcome,
}

pub fn Document.has_unsaved_changes(self) -> Bool { @xml != @saved_xml }

pub var documents: List<Document> = [first_document(Sample.per_hundred)]
pub var current_id = 0
var next_id = 1

pub live current = @documents.first_where(document => document.id == @current_id)

fn first_document(sample: Sample) -> Document {
  Document {
    id: 0,
    name: sample.title,
    origin: :sample,
    xml: sample.xml,
    saved_xml: sample.xml,
    outcome: examine(sample.xml),
  }
}

pub fn show(id: Int) {
  @current_id = id
  selection.clear()
}

pub fn open_sample(sample: Sample) { add(sample.title, :sample, sample.xml, examine(sample.xml)) }

pub fn open_files(files: [File]) {
  for file in files { open_file(file) }
}

action open_file(file: File) {
  queue if running

  xml = await read_file(file) catch problem {
    add(Files.name(file), :file, "", :unreadable(problem))
    return
  }

  add(Files.name(file), :file, xml, examine(xml))
}

fn read_file(file: File) -> Text {
  if Files.size(file) > max_megabytes * 1_000_000 {
    fail Problem {
      message: "The page reads files of up to {max_megabytes} MB, and this one is larger.",
    }
  }

  bytes = await Files.read_bytes(file)
    else fail Problem { message: "The browser couldn't read this file. Try opening it again." }
  decode(bytes)
}

// A file that's opened twice gets one tab, unless it has changed in between. One that couldn't be
// decoded has no XML, so only its outcome shows that.
fn add(name: Str, origin: Origin, xml: Str, take outcome: Outcome) {
  added = Document { id: @next_id, name, origin, xml, saved_xml: xml, outcome }
  twin = @documents.first_where(open => Document { ..open, id: added.id, saved_xml: xml } == added)
  if twin is some(same) { return show(same.id) }

  @documents.push(added)
  show(@next_id)
  @next_id += 1
}

pub fn edit_copy(original: Document) {
  add(original.name, :edited_copy, original.xml, original.outcome)
}

pub fn rewrite(id: Int, xml: Str) {
  at = @documents.find_where(document => document.id == id) else return
  @documents[at] = Document { ..@documents[at], xml, outcome: examine(xml) }
}

pub fn download(id: Int) {
  at = @documents.find_where(document => document.id == id) else return
  xml = @documents[at].xml
  Files.download(Files.from_bytes("invoice.xml", "text/xml", encode(xml)))
  @documents[at].saved_xml = xml
}

pub fn close(id: Int) {
  at = @documents.find_where(document => document.id == id) else return
  _ = @documents.remove(at)
  if id == @current_id and @documents.get(max(at - 1, 0)) is some(neighbor) { show(neighbor.id) }
}
