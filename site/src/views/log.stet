// The stage where logs come in.
import icons { Icon }
import uploads
import ./log_card { LogCard, SampleCard }
import ../sample/regatta { Day }
import ../show
import ../state/intake { add_pasted }
import ../state/logbook
import ../state/pipeline
import ../state/workspace

// A field would take seconds to lay out a longer paste, so that's added at once.
const longest_draft = 50_000

const example = """
  time,bsp,aws,awa,hdg,rpm
  2026-06-12 10:00:00,6.52,16.8,-27.5,215,0
  2026-06-12 10:00:01,6.55,17.1,-28.0,216,0
  """

var draft = ""

pub view LogStage() {
  <div class="halves">
    <Intake/>
    <Shelf/>
  </div>
}

view Intake() {
  <uploads.DropZone class="panel" on.files={intake.open_files(value)}>
    <header><h2>"Add your readings"</h2><p>"Paste them, or drop files here"</p></header>
    <textarea
      class="paste"
      aria-label="Instrument readings"
      placeholder={example}
      spellcheck="false"
      wrap="off"
      value={edit @draft}
      on.paste={
        if event.text.size > longest_draft and @draft.is_blank() {
          event.prevent_default()
          _ = add_pasted(event.text)
        }
      }
    ></textarea>
    <div class="row">
      <button
        class="primary"
        disabled={@draft.is_blank()}
        on.click={if add_pasted(@draft) { @draft = "" }}
      >
        "Add these readings"
      </button>
      <uploads.FileButton on.files={intake.open_files(value)}>
        <Icon name={icons.folder_open}/>"Open logs"
      </uploads.FileButton>
    </div>
    <p class="note">
      "Give a row of names, and then a row at least every 15 seconds with the date and time, speed "
      "through the water, apparent wind speed and angle, heading and engine. Raw NMEA 0183 works "
      "too. Nothing leaves this browser."
    </p>
  </uploads.DropZone>
}

view Shelf() {
  live repeats = workspace.sources.sum(it => it.readings.size) - pipeline.track.readings.size

  <section class="panel" tabindex="-1">
    <header>
      <h2>
        if workspace.is_sample { "The sample's logs" } else { "Your logs" }
      </h2>
      <p>"Times are in UTC"</p>
    </header>
    <ul class="logs">
      if workspace.is_sample {
        for day in Day.all { <SampleCard day={day}/> }
      } else {
        for entry in logbook.entries { <LogCard entry={entry}/> }
      }
    </ul>
    if intake.is_loading {
      <p class="empty" role="status">"Reading your logs…"</p>
    } else if not workspace.is_sample and logbook.entries.is_empty() {
      <p class="empty">"There are none yet. Add as many days as you like, in any order."</p>
    }
    if @repeats > 0 {
      <p class="note">"Each second counts once, which leaves out {show.readings(@repeats)}."</p>
    }
  </section>
}
