import ../show
import ../state/pipeline
import ../state/workspace
import ../rules/percentile { Percentile }
import ../rules/polar { LeastReadings }

// A labeled slider that shows its value in words. `children` is its hint.
pub view Dial(
  label: Str,
  shown: Str,
  amount: Int,
  least: Int,
  most: Int,
  on.set: Int,
  children: view(),
  step: Int = 1,
) {
  <label class="dial">
    <span>{label} <b>{shown}</b></span>
    <input
      type="range"
      aria-label={label}
      aria-valuetext={shown}
      min={least}
      max={most}
      step={step}
      value={amount}
      on.input={on.set(value.clamp(least, most))}
    />
    <small>children()</small>
  </label>
}

pub view MethodControls() {
  fn set_percentile(percentile: Percentile) {
    workspace.adjust(it => it.method.percentile = percentile)
  }

  fn set_least_readings(count: LeastReadings) {
    workspace.adjust(it => it.method.least_readings = count)
  }

  <div class="method">
    <Dial
      label="Percentile"
      shown={show.ordinal(pipeline.method.percentile)}
      amount={pipeline.method.percentile}
      least={50}
      most={99}
      on.set={set_percentile(value)}
    >
      "50 is an ordinary day, and 95 a speed to chase."
    </Dial>
    <label>
      "Fewest readings"
      <input
        inputmode="numeric"
        aria-label="Fewest readings"
        value={pipeline.method.least_readings}
        on.change={set_least_readings(value)}
      />
    </label>
  </div>
}
