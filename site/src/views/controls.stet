// The controls that several stages share.
import ../rules/polar { LeastReadings }
import ../state/knob { Knob }
import ../state/pipeline
import ../state/workspace

// With more readings than this, the pipeline can't keep up with a slider that's being dragged.
const most_readings_at_once = 50_000

// A labeled slider that shows its value in words. `children` is its hint.
pub view Dial(knob: Knob, children: view()) {
  var pending: Int? = none
  live amount = @pending else knob.get(workspace.settings)

  action turn_to(wanted: Int) {
    restart if running

    @pending = wanted
    if pipeline.track.readings.size > most_readings_at_once { await sleep(250ms) }
    workspace.turn(knob, wanted)
    @pending = none
  }

  <label class="dial">
    <span>{knob.label} <b>{knob.describe(@amount)}</b></span>
    <input
      type="range"
      aria-label={knob.label}
      aria-valuetext={knob.describe(@amount)}
      min={knob.least}
      max={knob.most}
      step={knob.step}
      value={@amount}
      on.input={turn_to(value)}
    />
    <small>children()</small>
  </label>
}

fn set_least_readings(count: LeastReadings) {
  workspace.adjust(it => it.method.least_readings = count)
}

pub view MethodControls() {
  <div class="method">
    <Dial knob={:percentile}>"50 is an ordinary day, and 95 a speed to chase."</Dial>
    <label>
      "Fewest readings"
      <input
        inputmode="numeric"
        value={pipeline.method.least_readings}
        on.change={set_least_readings(value)}
      />
    </label>
  </div>
}
