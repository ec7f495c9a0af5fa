// The button that moves each beat and run to the angle that was sailed, and what it reports.
import ../rules/course { Course, OwnAngles }
import ../rules/sailed { sailed_angles }
import ../show
import ../state/pipeline
import ../state/settings { Settings }
import ../state/workspace

// A report is only shown while the settings are as it left them.
data Report { lines: List<Text>, settings: Settings }

fn describe_moves(course: Course, before: OwnAngles, after: OwnAngles) -> Text? {
  moves = pipeline.grid.winds.marks.filter_map(wind => {
    (from, to) = (before.get(wind, course), try after.get(wind, course))
    if from == some(to) { return none }
    start = from.map(it => "{show.angle_mark(it)}°") else "none"
    "{show.wind_mark(wind)} kn from {start} to {show.angle_mark(to)}°"
  })

  if moves.is_empty() { none } else { "{course.title} moved: {moves.join(", ")}." }
}

pub view SailedAngles() {
  var report: Report? = none

  fn use_them() {
    before = copy pipeline.grid.own
    after = sailed_angles(pipeline.judged, pipeline.grid, pipeline.method)
    var lines = Course.all.filter_map(course => describe_moves(course, before, after))
    if lines.is_empty() { lines.push("No angle moved.") }
    workspace.adjust(it => it.own_angles = copy after)
    @report = Report { lines, settings: workspace.settings }
  }

  <button class="small" on.click={use_them()}>"Use the angles I sailed"</button>
  <div class="moves note" role="status">
    if @report is some(report) and report.settings == workspace.settings {
      for line in report.lines { <p>{line}</p> }
    }
  </div>
}
