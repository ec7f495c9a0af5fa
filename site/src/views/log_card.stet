// One log in the list, with whatever the navigator has to settle about it.
import icons { Icon }
import widgets/combobox
import widgets/dialog
import ../formats/field { Field, instruments }
import ../formats/headers { Header }
import ../formats/layout { Layout }
import ../formats/log { Log, Taken }
import ../formats/names { asks_if_off }
import ../formats/values { Unit }
import ../rules/track { Reading }
import ../sample/regatta { Day }
import ../show
import ../state/logbook { Entry }
import ../state/workspace

fn summary(readings: [Reading]) -> Text {
  first = readings.min_by(it => it.time) else return "No readings"
  last = readings.max_by(it => it.time) else first
  "{show.readings(readings.size)}, {show.span(first.time, last.time)}"
}

pub view SampleCard(day: Day) {
  <li>
    <header>
      <div><h3>{day.title}</h3><p>{summary(workspace.sample_days[Int(day)])}</p></div>
    </header>
  </li>
}

pub view LogCard(entry: Entry) {
  fn remove() {
    id = entry.id
    if await dialog.confirm("Remove {entry.name}?", accept: "Remove", is_destructive: true) {
      logbook.remove(id)
    }
  }

  <li>
    <header>
      <div>
        <h3>{entry.name}</h3>
        <p>
          if logbook.contents.get(entry.id) is some(contents) {
            {summary(contents.log.readings)}
          } else if logbook.lost.has(entry.id) {
            "This browser can't find it. Reload the page, or remove it and add it again."
          } else {
            "Reading…"
          }
        </p>
      </div>
      <button class="ghost icon" aria-label="Remove {entry.name}" on.click={await remove()}>
        <Icon name={icons.trash_2}/>
      </button>
    </header>
    if logbook.contents.get(entry.id) is some(contents) {
      if contents.header is not none {
        <Instruments columns={contents.log.instrument_columns}/>
        <EnginesHeard names={contents.log.engine_columns}/>
      }
      <EngineQuestion entry={entry} log={contents.log}/>
      if contents.header is none or entry.layout.missing().is_empty() {
        <Problems log={contents.log}/>
      }
      if contents.header is some(header) { <Columns entry={entry} header={header}/> }
    }
  </li>
}

// An instrument has several columns if the log's headers differ.
view Instruments(columns: [Taken]) {
  <dl class="instruments">
    for field in instruments {
      taken = columns.filter(it => it.field == field)
      <div>
        <dt>{field.label}</dt>
        for at, it in taken key at { <dd><b>{it.title}</b> ", in {it.unit.label()}"</dd> }
        if taken.is_empty() { <dd>"No column"</dd> }
      </div>
    }
  </dl>
}

view EnginesHeard(names: [Text]) {
  reversed = names.filter(name => asks_if_off(name))

  <p class="heard">
    if names.is_empty() {
      "No column was taken for an engine. Add one under Columns and units."
    } else {
      "Taken for {if names.size == 1 { "an engine" } else { "engines" }}: "
      <b>{names.join(", ")}</b>
    }
  </p>
  if not reversed.is_empty() {
    <p class="heard">
      "True, yes and 1 mean that the engine is off in: " <b>{reversed.join(", ")}</b>
    </p>
  }
}

view EngineQuestion(entry: Entry, log: Log) {
  live unknown = log.count_unknown()

  if @unknown > 0 {
    <div class="question" class.open={not entry.is_engine_off}>
      <p>
        "The engine isn't logged for {show.readings(@unknown)}. "
        if entry.is_engine_off {
          "Strike out any motoring under Discard."
        } else {
          "None of those count unless you vouch for them."
        }
      </p>
      <label>
        <input
          type="checkbox"
          checked={entry.is_engine_off}
          on.change={logbook.revise(entry.id, it => it.is_engine_off = checked)}
        />
        "The engine was off wherever {entry.name} doesn't say"
      </label>
    </div>
  }
}

view Problems(log: Log) {
  if log.skipped > 0 {
    <details class="problems">
      <summary>"{log.skipped.with_noun("line", "lines")} couldn't be read"</summary>
      <ul>
        for at, problem in log.first_problems key at {
          <li>"Line {problem.line}: {problem.reason}"</li>
        }
      </ul>
    </details>
  }
}

view Columns(entry: Entry, header: Header) {
  var starts_open = not entry.layout.missing().is_empty()
  live titles = header.titles()

  fn change(change_layout: pure fn(edit Layout)) {
    logbook.revise(entry.id, it => change_layout(edit it.layout))
  }

  missing = entry.layout.missing().map(it => it.label.lower_ascii())

  if not missing.is_empty() {
    <p class="question open">"Choose a column for: {missing.join(", ")}."</p>
  }
  <details open={@starts_open}>
    <summary>"Columns and units"</summary>
    <div class="mapping">
      for field in Field.all {
        <label>
          {field.label}
          <select
            value={entry.layout.columns.get(field)}
            on.change={change(it => it.choose_among(header, field, value))}
          >
            <option value="">"None"</option>
            for column, title in @titles key column { <option value={column}>{title}</option> }
          </select>
        </label>
      }
      <UnitChoice
        label="Boat speed is in"
        unit={entry.layout.boat_unit}
        on.choose={change(it => it.boat_unit = value)}
      />
      <UnitChoice
        label="Wind speed is in"
        unit={entry.layout.wind_unit}
        on.choose={change(it => it.wind_unit = value)}
      />
    </div>
    <EngineChoice
      titles={@titles}
      engines={entry.layout.engines_among(@titles)}
      on.choose={change(it => it.choose_engines(header.titles(), value))}
    />
  </details>
}

view EngineChoice(titles: [Text], engines: [Size], on.choose: List<Size>) {
  var search = ""
  live options =
    List.filled_by(titles.size, it => combobox.Option { value: "{it}", label: titles[it] })

  <div class="engines">
    <span>"Engines"</span>
    <combobox.MultiSelect
      aria-label="Engines"
      chosen={engines.map(column => @options[column])}
      options={@options.filter(it => it.label.lower_ascii().contains(@search.lower_ascii()))}
      on.search={@search = value}
      on.change={on.choose(
        value.map(it => Size.of(it.value.to_int() else -1) else panic("an option is a column"))
      )}
    />
    <small class="note">"Any one of these that's running counts, so take a generator's out."</small>
  </div>
}

view UnitChoice(label: Str, unit: Unit, on.choose: Unit) {
  <label>
    {label}
    <select value={unit} on.change={on.choose(value)}>
      for choice in Unit.all { <option value={choice.name}>{choice.label}</option> }
    </select>
  </label>
}
