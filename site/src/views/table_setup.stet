// The dialogs that set the old polar, and the table's rows and columns.
import uploads
import widgets/dialog
import ./sailed_angles { SailedAngles }
import ../formats/polar_file { read_angle_mark, read_own_angle, read_polar }
import ../formats/values { read_speed }
import ../rules/course { Course, OwnAngles }
import ../rules/grid { Axis, Mark, most_marks }
import ../show
import ../state/pipeline
import ../state/workspace

type Setup = old_polar | headings

const example = """
  TWA   6     8     10    12
  45    4.70  5.75  6.45  6.90
  90    5.80  6.90  7.70  8.30
  """

pub view SetupButtons() {
  var open: Setup? = none

  <div class="row">
    <button class="small" on.click={@open = :old_polar}>"Old polar…"</button>
    <button class="small" on.click={@open = :headings}>"Rows and columns…"</button>
    <SailedAngles/>
  </div>
  match @open {
    some(:old_polar) => <OldPolarDialog on.close={@open = none}/>
    some(:headings) => <HeadingsDialog on.close={@open = none}/>
    none => {}
  }
}

view OldPolarDialog(on.close) {
  var draft = ""
  var problem = ""

  fn use_draft() {
    polar = read_polar(@draft) catch e {
      @problem = e.reason
      return
    }

    grid = polar.grid_after(pipeline.grid)
    workspace.adjust(it => {
      it.old_polar = copy polar.targets
      it.old_angles = polar.own_angles(grid.angles)
      (it.winds, it.angles, it.own_angles) = (grid.winds.marks, grid.angles.marks, grid.own)
    })

    on.close()
  }

  fn forget() {
    workspace.adjust(it => it.old_polar = [])
    on.close()
  }

  fn open_file(file: File) {
    bytes = if Files.size(file) < 100_000 { await Files.read_bytes(file) } else { none }
    @draft = bytes?.utf8_lossy() else @draft
    @problem = if bytes is none {
      "That file can't be read, or is too large to be a polar."
    } else {
      ""
    }
  }

  <dialog.Dialog aria-label="Old polar" on.close={on.close()}>
    <form on.submit={use_draft()}>
      <h2>"Old polar"</h2>
      <p>
        "A cell with too few readings keeps its target from here. The table takes on this polar's rows and columns, and its beat and run angles."
      </p>
      <OldPolarStatus/>
      <label>
        "A grid like this one, or a row of angles and speeds for each wind"
        <textarea
          class="paste"
          aria-label="Old targets"
          placeholder={example}
          wrap="off"
          autofocus
          value={edit @draft}
          on.input={@problem = ""}
        ></textarea>
      </label>
      if not @problem.is_empty() { <p class="alert danger" role="alert">{@problem}</p> }
      <footer>
        <uploads.FileButton multiple={false} on.files={for file in value { await open_file(file) }}>
          "Open a file"
        </uploads.FileButton>
        if not pipeline.old_polar.is_empty() {
          <button type="button" on.click={forget()}>"Use none"</button>
        }
        <button type="button" on.click={on.close()}>"Cancel"</button>
        <button class="primary" disabled={@draft.is_blank()}>"Use this polar"</button>
      </footer>
    </form>
  </dialog.Dialog>
}

view OldPolarStatus() {
  used = pipeline.cells.count(cell => cell.old_speed is not none)

  <p class="note">
    if not pipeline.old_polar.is_empty() {
      "The present one has {pipeline.old_polar.size.with_noun("target", "targets")}, and the table has a cell for {used}. "
    }
    if workspace.is_sample { "This changes only the sample." }
  </p>
}

fn read_axis(text: Str, read_mark: fn(Str) -> Mark?) -> Axis? {
  var marks = List<Mark>()
  for word in text.replace(",", " ").words() { marks.push(try read_mark(word)) }
  Axis.of(marks)
}

// What's typed for each wind's beat and run.
type Drafts = Map<(Mark, Course), Text>

fn present_drafts() -> Drafts {
  Map.of_pairs(
    pipeline.cells.filter_map(it => ((it.wind, try it.course), show.angle_mark(it.angle)))
  )
}

// It's none if any of these winds' angles is refused. Other winds' are dropped.
fn read_drafts(drafts: Drafts, winds: [Mark]) -> OwnAngles? {
  var own = OwnAngles {}
  for wind in winds {
    for course in Course.all {
      text = drafts.get((wind, course)) else continue
      if not text.is_blank() { own.set(wind, course, try read_own_angle(text, course)) }
    }
  }

  own
}

view HeadingsDialog(on.close) {
  var winds = pipeline.grid.winds.marks.map(it => show.wind_mark(it)).join(" ")
  var angles = pipeline.grid.angles.marks.map(it => show.angle_mark(it)).join(" ")
  var drafts = present_drafts()
  live wind_axis = read_axis(@winds, it => read_speed(it))
  live angle_axis = read_axis(@angles, read_angle_mark)
  live listed_winds: List<Mark> = (@wind_axis else pipeline.grid.winds).marks
  live own_angles = read_drafts(@drafts, @listed_winds)

  fn apply() {
    columns = @wind_axis else return
    rows = @angle_axis else return
    own = @own_angles else return
    workspace.adjust(it => (it.winds, it.angles, it.own_angles) = (columns.marks, rows.marks, own))
    on.close()
  }

  <dialog.Dialog aria-label="Rows and columns" on.close={on.close()}>
    <form on.submit={apply()}>
      <h2>"Rows and columns"</h2>
      <p>
        "Each reading goes to the nearest wind speed and the nearest angle. An old target is kept only where both of its own are in the table."
      </p>
      <AxisField
        label="True wind speeds"
        range="0 to 100 knots"
        is_valid={@wind_axis is not none}
        text={edit @winds}
      />
      <AxisField
        label="True wind angles"
        range="0 to 180 degrees"
        is_valid={@angle_axis is not none}
        text={edit @angles}
      />
      for course in Course.all {
        <OwnAngleFields course={course} winds={@listed_winds} drafts={edit @drafts}/>
      }
      <footer>
        <button type="button" on.click={on.close()}>"Cancel"</button>
        <button
          class="primary"
          disabled={@wind_axis is none or @angle_axis is none or @own_angles is none}
        >
          "Apply"
        </button>
      </footer>
    </form>
  </dialog.Dialog>
}

view AxisField(label: Str, range: Str, is_valid: Bool, edit text: Text) {
  <label>
    {label}
    <input aria-label={label} aria-invalid={not is_valid} value={edit @text}/>
    <small class.danger={not is_valid}>"Give 2 to {most_marks} numbers, from {range}."</small>
  </label>
}

view OwnAngleFields(course: Course, winds: [Mark], edit drafts: Drafts) {
  live refused = winds.filter(wind => {
    @drafts.get((wind, course)) is some(text)
      and not text.is_blank()
      and read_own_angle(text, course) is none
  })

  <fieldset class="own-angles">
    <legend>"{course.title} angles"</legend>
    for wind in winds {
      <label>
        "{show.wind_mark(wind)} kn"
        <input
          inputmode="decimal"
          aria-label="{course.title} angle in {show.wind_mark(wind)} kn"
          aria-invalid={@refused.has(wind)}
          value={@drafts.get((wind, course)) else ""}
          on.input={@drafts[(wind, course)] = value}
        />
      </label>
    }
    <small class.danger={not @refused.is_empty()}>
      "Give {course.range} degrees, in tenths, or nothing for a wind that has no {course.name}."
    </small>
  </fieldset>
}
