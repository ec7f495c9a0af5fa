// Takes in the logs that are pasted or opened, and says whether any is still on its way.
import widgets/toasts
import ./logbook { NewLog }
import ./workspace
import ../formats/values { tidy }

const largest_file = 200_000_000

// A log is opened, then stored and then read. This lasts from when one is given, or the page opens,
// until every log is in the pipeline.
pub live is_loading = open_files.running or logbook.add.running or not logbook.awaited.is_empty()

// It's none if the text isn't a log.
fn accept(name: Str, given: Str) -> NewLog? {
  text = tidy(given)
  if not logbook.looks_like_a_log(text) {
    toasts.show(
      "{name} isn't a log. It needs NMEA sentences, or a first row that names five columns or more.",
      kind: :error,
    )
    return none
  }

  workspace.show_sample(false)
  NewLog { name, text }
}

// Returns false if the text isn't a log.
pub fn add_pasted(text: Str) -> Bool {
  var number = 1
  while logbook.entries.any(it => it.name == "Paste {number}") { number += 1 }
  logbook.add([accept("Paste {number}", text) else return false])
  true
}

pub action open_files(files: List<File>) {
  queue if running

  var logs = List<NewLog>()
  for file in files {
    name = Files.name(file)
    if Files.size(file) > largest_file {
      toasts.show("{name} is over 200 MB. Split it, or log less often.", kind: :error)
    } else if await Files.read_bytes(file) is some(bytes) {
      logs.push(accept(name, bytes.utf8_lossy()) else continue)
    } else {
      toasts.show("{name} couldn't be read.", kind: :error)
    }
  }

  if not logs.is_empty() { logbook.add(logs) }
}
