// Warnings of what the table and the files are made without.
import icons { Icon }
import ../state/logbook { Entry }
import ../state/pipeline
import ../state/workspace

pub view Omissions() {
  if not workspace.is_sample {
    for entry in logbook.entries {
      <UnusedLog entry={entry}/>
      <UnusedUnits entry={entry}/>
    }
  }
  <OldTargets/>
}

// It's none if the log gives readings.
fn trouble_with(entry: Entry) -> Text? {
  if logbook.contents.get(entry.id) is some(contents) {
    return if contents.log.readings.is_empty() { "{entry.name} gives no readings." } else { none }
  }

  if logbook.lost.has(entry.id) { "This browser can't find {entry.name}." } else { none }
}

view UnusedLog(entry: Entry) {
  trouble = trouble_with(entry) else return

  <Omission>
    "{trouble} The table is made without its readings, and may be missing its record of the engine."
  </Omission>
}

// A log keeps the units that it was saved with, and an earlier release may have missed its own.
view UnusedUnits(entry: Entry) {
  contents = logbook.contents.get(entry.id) else return
  header = contents.header else return

  for it in entry.layout.mismatches(header) key it.field {
    <Omission>
      "{entry.name} gives its {it.field.label.lower_ascii()} in {it.stated.label}, but it's read in {it.chosen.label}. Columns and units, under Log, can change that."
    </Omission>
  }
}

view OldTargets() {
  without_a_cell = pipeline.old_fates.count(it => it == :has_no_cell)
  outranked = pipeline.old_fates.count(it => it == :is_outranked)

  if without_a_cell == 1 {
    <Omission>
      "1 old target has no cell, and is left out of the table and the files. Rows and columns, under Targets, can bring it in."
    </Omission>
  } else if without_a_cell > 1 {
    <Omission>
      "{without_a_cell.with_commas()} old targets have no cell, and are left out of the table and the files. Rows and columns, under Targets, can bring them in."
    </Omission>
  }
  if outranked > 0 {
    <Omission>
      "{outranked.with_noun("old target is", "old targets are")} left out of the table and the files, because the old polar gives another speed first for the same wind and angle."
    </Omission>
  }
}

view Omission(children: view()) {
  <div class="question open holdup omission" role="status">
    <Icon name={icons.triangle_alert}/><p>children()</p>
  </div>
}
