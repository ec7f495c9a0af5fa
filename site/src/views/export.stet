// The stage where the table and its evidence leave the page.
import icons { Icon }
import extra/data_table { DataTable }
import ../formats/exports {
  CellRecord, evidence_file, readings_file, recipe, record_of, router_file,
}
import ../show
import ../state/pipeline
import ../state/workspace

live records = pipeline.cells.map(cell => record_of(cell, pipeline.bins, pipeline.method))

fn download(name: Str, content_type: Str, text: Str) {
  prefix = if workspace.is_sample { "sample-" } else { "" }
  Files.download(Files.from_bytes("{prefix}{name}", content_type, text))
}

fn download_polar() {
  comments = recipe(pipeline.method, pipeline.calibration, pipeline.limits)
  download("polar.txt", "text/plain", comments + router_file(pipeline.polar, pipeline.grid))
}

pub view ExportStage() {
  <div class="stack">
    <div class="offers">
      <Offer
        title="The table with its evidence"
        button="Download the table"
        is_main={true}
        on.download={download("targets.csv", "text/csv", evidence_file(@records))}
      >
        "A spreadsheet with a row for each cell: its target, whether that's measured, old or blank, and the readings behind it."
      </Offer>
      <Offer title="A polar for routing" button="Download the polar" on.download={download_polar()}>
        "A row of angles and speeds for each wind. Comments give your settings and the beat and run angles, and mark the old and blank cells."
      </Offer>
      <Offer
        title="Every reading's fate"
        button="Download the readings"
        on.download={download(
          "readings.csv",
          "text/csv",
          readings_file(pipeline.judged, pipeline.grid),
        )}
      >
        "All {show.readings(pipeline.judged.size)}, each with its true wind and either its cell or the reason that it was discarded."
      </Offer>
    </div>
    <Preview/>
  </div>
}

view Offer(title: Str, button: Str, children: view(), on.download, is_main: Bool = false) {
  <section class="panel">
    <h2>{title}</h2>
    <p class="muted">children()</p>
    <button class.primary={is_main} on.click={on.download()}>
      <Icon name={icons.download}/>{button}
    </button>
  </section>
}

view Preview() {
  live columns = [
    data_table.column("wind_kn", "Wind"),
    data_table.column("angle_deg", "Angle"),
    data_table.column("target_kn", "Target"),
    data_table.column("source", "Source", filter: true),
    data_table.column("readings", "Readings"),
    data_table.column("spells", "Spells"),
    data_table.column("port_kn", "Port"),
    data_table.column("starboard_kn", "Starboard"),
    data_table.column("slowest_kn", "Slowest"),
    data_table.column("median_kn", "Median"),
    data_table.column("fastest_kn", "Fastest"),
    data_table.column("old_target_kn", "Old target"),
  ]
  live table = data_table.table(
    @records,
    it => "{it.wind_kn} {it.angle_deg}",
    @columns,
    default_sort: "wind_kn,angle_deg",
  )

  <section class="panel">
    <header>
      <h2>"Cell by cell"</h2>
      <p>"Speeds are in knots. The download has every cell, whatever is shown here"</p>
    </header>
    <DataTable table={@table} label="Cells">
      view cell(record, field) {
        <PreviewCell record={record} field={field} text={@table.cell_text(record, field)}/>
      }
    </DataTable>
  </section>
}

view PreviewCell(record: CellRecord, field: Str, text: Str) {
  match field {
    "wind_kn" => "{show.wind_mark(record.wind_kn.units)} kn"
    "angle_deg" => "{show.angle_mark(record.angle_deg.units)}°"
    "target_kn" => <b>{text}</b>
    "source" => <span
      class="badge"
      class.primary={record.source == :measured}
      class.warning={record.source == :old}
    >
      {text}
    </span>
    else => "{text}"
  }
}
