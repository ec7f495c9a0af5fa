// The navigator's own logs. Each one's text is kept in the browser as a file, and read again from
// there when the page opens or its columns are changed.
import json { Json }
import page
import storage
import widgets/toasts
import ../formats/columns { read_columns }
import ../formats/headers { Header, first_header, names_in_a_header }
import ../formats/layout { Layout, guess_layout }
import ../formats/log { Log }
import ../formats/nmea { is_nmea, read_nmea }
import ../rules/sources { Source }

pub data Entry { key id: Text, name: Text, layout: Layout, is_engine_off: Bool = false }

data Shelf { entries: List<Entry> = [] }
Shelf is Json { is_saved = true }

// `layout` is the one that the log was read with. `header` is its first, and NMEA has none.
pub data Contents { layout: Layout, header: Header?, log: Log }

fn Contents.new(text: Str, layout: Layout) -> Contents {
  if is_nmea(text) {
    return Contents { layout, header: none, log: read_nmea(text) }
  }

  Contents { layout, header: first_header(text), log: read_columns(text, layout) }
}

live shelf = storage.slot("logs", Shelf {})

var texts = Map<Text, Text>()
pub var contents = Map<Text, Contents>()

// The logs whose text the browser no longer has.
pub var lost = Set<Text>()

pub live entries = @shelf.value.entries

fn is_read(entry: Entry) -> Bool { @contents.get(entry.id)?.layout == some(entry.layout) }

// The logs that are listed, but have yet to be read with their present layout.
pub live awaited = @entries.filter(entry => not is_read(entry) and not @lost.has(entry.id))

// There are none until every log is in, since the last may show that the first was motoring. That
// also spares the pipeline from being run again for each.
pub live sources: List<Source> = if @awaited.is_empty() {
  @entries.filter_map(entry => (try @contents.get(entry.id)).log.source(entry.is_engine_off))
} else {
  []
}

fn file_key(id: Str) -> Text { "log-{id}" }

task read_logs {
  restart on @entries

  @texts.retain((id, _) => @entries.any(it => it.id == id))
  @contents.retain((id, _) => @entries.any(it => it.id == id))
  unread = @entries.filter(entry => not is_read(entry))
  _ = await all_of(unread.filter(it => not @texts.has(it.id)), it => await fetch_text(it.id))

  // Nothing waits in this loop, or the page would be drawn again after each log.
  for entry in unread {
    text = @texts.get(entry.id) else continue
    @contents[entry.id] = Contents(text, entry.layout)
  }
}

fn fetch_text(id: Str) {
  if await Storage.get_file(file_key(id)) is :found(file)
      and await Files.read_text(file) is some(text) {
    @texts[id] = text
    _ = @lost.swap_remove(id)
  } else {
    _ = @lost.add(id)
  }
}

// Whether some text is worth adding, though its columns may still have to be chosen.
pub fn looks_like_a_log(text: Str) -> Bool {
  is_nmea(text) or first_header(text).names.size >= names_in_a_header
}

pub data NewLog { name: Text, text: Text }

// Logs that come together are listed together, once they're all stored. So another tab never looks
// for one too soon, or makes a table of only some.
pub action add(logs: List<NewLog>) {
  queue if running

  added = await all_of(logs, log => await store(log))
  for at, entry in added { @texts[entry.id] = logs[at].text }
  @shelf.change(it => it.entries.extend(added))
}

fn store(log: NewLog) -> Entry {
  id = "{page.uuid()}"
  if not await Storage.set_file(file_key(id), Files.from_bytes(log.name, "text/plain", log.text)) {
    toasts.show(
      "This browser couldn't save {log.name}, so it lasts only until you leave.",
      kind: :warning,
      duration: 0s,
    )
  }

  Entry { id, name: log.name, layout: guess_layout(first_header(log.text)) }
}

pub action remove(id: Text) {
  queue if running

  @shelf.change(it => it.entries.retain(entry => entry.id != id))
  _ = await Storage.set_file(file_key(id), none)
}

pub fn revise(id: Str, change: pure fn(edit Entry)) {
  @shelf.change(it => {
    for edit entry in it.entries {
      if entry.id == id { change(edit entry) }
    }
  })
}
