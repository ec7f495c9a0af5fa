// The navigator's own logs. Each one's text is kept in the browser as a file, and read again from
// there when the page opens or its columns are changed.
import json { Json }
import page
import storage
import widgets/toasts
import ../formats/columns { Layout, column_names, guess_layout, names_in_a_header, read_columns }
import ../formats/log { Log }
import ../formats/nmea { is_nmea, read_nmea }
import ../rules/sources { Source }

pub data Entry { key id: Text, name: Text, layout: Layout, is_engine_off: Bool = false }

data Shelf { entries: List<Entry> = [] }
Shelf is Json { is_saved = true }

// `layout` is the one that the log was read with. NMEA has no names for columns.
pub data Contents { layout: Layout, names: List<Text>?, log: Log }

fn Contents.new(text: Str, layout: Layout) -> Contents {
  if is_nmea(text) {
    return Contents { layout, names: none, log: read_nmea(text) }
  }

  Contents { layout, names: column_names(text), log: read_columns(text, layout) }
}

live shelf = storage.slot("logs", Shelf {})

var texts = Map<Text, Text>()
pub var contents = Map<Text, Contents>()

// The logs whose text the browser no longer has.
pub var lost = Set<Text>()

pub live entries = @shelf.value.entries

pub live is_loading = @entries.any(entry => not @contents.has(entry.id) and not @lost.has(entry.id))

pub live sources: List<Source> =
  @entries.filter_map(entry => (try @contents.get(entry.id)).log.source(entry.is_engine_off))

fn file_key(id: Str) -> Text { "log-{id}" }

task read_logs {
  restart on @entries

  @texts.retain((id, _) => @entries.any(it => it.id == id))
  @contents.retain((id, _) => @entries.any(it => it.id == id))
  for entry in @entries {
    if @contents.get(entry.id)?.layout == some(entry.layout) { continue }
    if not @texts.has(entry.id) { await fetch_text(entry.id) }
    text = @texts.get(entry.id) else continue
    @contents[entry.id] = Contents(text, entry.layout)
  }
}

fn fetch_text(id: Str) {
  if await Storage.get_file(file_key(id)) is :found(file)
      and await Files.read_text(file) is some(text) {
    @texts[id] = text
  } else {
    _ = @lost.add(id)
  }
}

// Whether some text is worth adding, though its columns may still have to be chosen.
pub fn looks_like_a_log(text: Str) -> Bool {
  is_nmea(text) or column_names(text).size >= names_in_a_header
}

// The file is stored before it's listed, so that another tab never looks for it too soon.
pub action add(name: Text, text: Text) {
  queue if running

  entry = Entry { id: "{page.uuid()}", name, layout: guess_layout(column_names(text)) }
  if not await Storage.set_file(file_key(entry.id), Files.from_bytes(name, "text/plain", text)) {
    toasts.show(
      "This browser couldn't save {name}, so it lasts only until you leave.",
      kind: :warning,
      duration: 0s,
    )
  }

  @texts[entry.id] = text
  @shelf.change(it => it.entries.push(copy entry))
}

pub action remove(id: Text) {
  queue if running

  @shelf.change(it => it.entries.retain(entry => entry.id != id))
  _ = await Storage.set_file(file_key(id), none)
}

pub fn revise(id: Str, change: pure fn(edit Entry)) {
  @shelf.change(it => {
    for edit entry in it.entries {
      if entry.id == id { change(edit entry) }
    }
  })
}
