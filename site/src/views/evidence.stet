// The evidence behind the chosen cell.
import fields
import extra/data_table
import ./matrix { name_of }
import ../charts/butterfly { Butterfly, Marker }
import ../charts/spread { Spread }
import ../rules/course { Course }
import ../rules/evidence { SpellSummary, spells_in, summarize }
import ../rules/grid { Mark }
import ../rules/polar { Cell, Finding, speeds_of }
import ../rules/sieve { Spell }
import ../rules/wind { Sample, Tack }
import ../show
import ../state/focus
import ../state/pipeline
import ../state/stretch

live samples: List<Sample> = pipeline.bins.at(focus.cell.place)
live spells = spells_in(@samples)

fn explanation(cell: Cell) -> Text {
  shortfall =
    "It has {show.readings(cell.count)}, and needs {pipeline.method.least_readings.with_commas()}"
  match cell.target {
    :measured(_) => "The {show.ordinal(pipeline.method.percentile)} percentile of {show.readings(cell.count)}, from {@spells.size.with_noun("spell", "spells")}."
    :old(_) => "{shortfall}, so it keeps the old target."
    :blank => "{shortfall}. There's no old target, so it stays blank."
  }
}

fn markers(cell: Cell) -> List<Marker> {
  var found = List<Marker>()
  if cell.target is :measured(speed) {
    found.push(Marker { kind: :target, label: "Target", value: speed })
  }

  if cell.old_speed is some(speed) {
    found.push(Marker { kind: :old, label: "Old", value: speed })
  }

  found
}

fn describe(finding: Finding) -> Text {
  speed = finding.speed else return "Too few ({finding.count.with_commas()})"
  "{show.knots(speed)} kn from {finding.count.with_commas()}"
}

pub view Evidence() {
  live summary = summarize(@samples)

  cell = focus.cell

  <section class="panel evidence" aria-label="Evidence">
    <header>
      <h2>{name_of(cell)}</h2>
      if cell.course is some(course) {
        <p>
          {course.title}
          if cell.made_good() is some(speed) { ", {show.knots(speed)} kn made good" }
        </p>
      }
    </header>
    <p class="headline">
      match cell.target {
        :measured(speed) => <b>"{show.knots(speed)} kn"</b> <span class="badge primary">
          "Measured"
        </span>
        :old(speed) => <b>"{show.knots(speed)} kn"</b> <span class="badge warning">
          "Old target"
        </span>
        :blank => <b>"No target"</b> <span class="badge">"Blank"</span>
      }
    </p>
    <p class="explanation">{explanation(cell)}</p>
    found = @summary else return
    <Butterfly
      label="Boat speeds in this cell, on each tack"
      port={speeds_of(@samples.filter(it => it.tack() == :port))}
      starboard={speeds_of(@samples.filter(it => it.tack() == :starboard))}
      markers={markers(cell)}
    >
      view tick(speed) { {show.knots(speed)} }
    </Butterfly>
    <dl class="facts">
      for tack in Tack.all {
        <dt class={tack.name}>{tack.label}</dt> <dd>{describe(cell.on(tack))}</dd>
      }
      if cell.gain() is some(gain) {
        <dt>"Against the old polar"</dt> <dd>"{show.signed_knots(gain)} kn"</dd>
      }
      <Replacement cell={cell}/>
      <dt>"Slowest, median, fastest"</dt>
      <dd>
        "{show.knots(found.slowest)}, {show.knots(found.median)}, {show.knots(found.fastest)}"
      </dd>
      <dt>"Mean true wind"</dt>
      <dd>"{show.knots(found.wind)} kn at {show.degrees(found.angle)}"</dd>
      if cell.target is :measured(_) and pipeline.limits.damping_seconds > 0 {
        <dt>"Damping"</dt> <dd>"{pipeline.limits.damping_seconds} s either side"</dd>
      }
    </dl>
    <Spread cell={cell} samples={@samples}/>
  </section>
}

// Compares a measured beat or run with the old polar's, if that's at another angle.
view Replacement(cell: Cell) {
  known = cell.replaces(pipeline.old_polar, pipeline.old_angles) else return
  course = cell.course else return
  speed = cell.target.speed() else return

  <Rival age="Measured" course={course} angle={cell.angle} speed={speed}/>
  <Rival age="Old" course={course} angle={known.angle} speed={known.speed}/>
}

view Rival(age: Str, course: Course, angle: Mark, speed: Int) {
  <dt>"{age} {course.name}"</dt>
  <dd class="rival">
    "{show.knots(speed)} kn at {show.angle_mark(angle)}° "
    <small>"{show.knots(course.made_good(angle, speed))} kn made good"</small>
  </dd>
}

data SpellRow {
  when: Text,
  spell: Spell,
  tack: Tack,
  count: Int,
  wind: Int,
  angle: Int,
  median: Int,
}

SpellRow is fields.Fields

fn row_of(spell: SpellSummary) -> SpellRow {
  found = spell.summary
  SpellRow {
    when: show.timestamp(found.spell.from),
    spell: found.spell,
    tack: spell.tack,
    count: found.count,
    wind: found.wind,
    angle: found.angle,
    median: found.median,
  }
}

fn look_at(spell: Spell) {
  stretch.show_spell(spell)
  focus.go_to(:discard)
}

pub view Spells() {
  live columns = [
    data_table.column("when", "When"),
    data_table.column("tack", "Tack"),
    data_table.column("count", "Readings"),
    data_table.column("wind", "Mean wind"),
    data_table.column("angle", "Mean angle"),
    data_table.column("median", "Median speed"),
  ]
  live table =
    data_table.table(@spells.map(row_of), row => row.when, @columns, default_sort: "when")

  <section class="panel spells">
    <header>
      <h2>"The spells behind {name_of(focus.cell)}"</h2><p>"Open one to see it in the log"</p>
    </header>
    <data_table.Table
      table={@table}
      label="Spells"
      cards={false}
      empty="No kept reading falls in this cell."
    >
      view cell(row, field) {
        match field {
          "when" => <button class="link" on.click={look_at(row.spell)}>
            {show.span(row.spell.from, row.spell.to)}
          </button>
          "tack" => <span class={row.tack.name}>{row.tack.label}</span>
          "count" => "{row.count.with_commas()}"
          "wind" => "{show.knots(row.wind)} kn"
          "angle" => "{show.degrees(row.angle)}"
          else => "{show.knots(row.median)} kn"
        }
      }
    </data_table.Table>
    if @table.page_count > 1 { <data_table.Footer table={@table}/> }
  </section>
}
