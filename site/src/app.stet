import icons { Icon }
import widgets/dialog
import widgets/tabs
import widgets/toasts
import ./rules/comparison { compare }
import ./show
import ./state/focus { Stage }
import ./state/intake
import ./state/pipeline
import ./state/workspace
import ./views/calibrate { CalibrateStage }
import ./views/discard { DiscardStage }
import ./views/export { ExportStage }
import ./views/log { LogStage }
import ./views/omissions { Omissions }
import ./views/tacks { TacksStage, leader }
import ./views/targets { TargetsStage }
import ./views/true_wind { TrueWindStage }

view Page() {
  <header class="masthead">
    <div class="title">
      <Icon name={icons.sailboat}/>
      <h1>"Sailing Log to Targets"</h1>
      <SampleSwitch/>
    </div>
    <tabs.Tabs
      id="stages"
      class="stages"
      aria-label="Stages"
      items={Stage.all}
      selected={focus.stage}
      on.select={focus.go_to(value)}
    >
      view label(stage) { <b>{stage.title}</b> <small>{outcome(stage)}</small> }
    </tabs.Tabs>
  </header>
  <main>
    <tabs.Panel id="stages"><CurrentStage/></tabs.Panel>
  </main>
  <toasts.ToastList/>
  <dialog.ConfirmDialog/>
}

// What a stage has made of the log so far.
fn outcome(stage: Stage) -> Text {
  if intake.is_loading { return "Reading…" }
  match stage {
    :log => show.readings(pipeline.track.readings.size)
    :calibrate if pipeline.better_vane is not none => "Check the vane"
    :calibrate => "Vane {show.signed_degrees(pipeline.calibration.vane)}"
    :true_wind => match pipeline.median_wind {
      some(speed) => "Median {show.knots(speed)} kn"
      none => "None yet"
    }
    :discard => "{show.share(pipeline.kept_count, pipeline.judged.size)} kept"
    :targets => "{pipeline.measured_count} of {pipeline.cells.size} measured"
    :tacks => compare(pipeline.cells).map(it => leader(it.lead)) else "Too few to compare"
    :export => "With the evidence"
  }
}

view SampleSwitch() {
  if workspace.is_sample {
    <p>"This is a sample: three simulated days of racing a 38-footer."</p>
    <button class="own" on.click={focus.switch_to_own_log()}>"Use my own log"</button>
  } else {
    <p>"From days of noisy instruments to a polar that you can check."</p>
    <button on.click={focus.switch_to_sample()}>"See the sample"</button>
  }
}

view CurrentStage() {
  if focus.stage != :log and intake.is_loading {
    <div class="panel empty"><p role="status">"Reading your logs…"</p></div>
    return
  }

  if focus.stage is :targets | :export { <Omissions/> }
  if focus.stage != :log and pipeline.track.readings.is_empty() {
    <NoReadings/>
    return
  }

  match focus.stage {
    :log => <LogStage/>
    :calibrate => <CalibrateStage/>
    :true_wind => <TrueWindStage/>
    :discard => <DiscardStage/>
    :targets => <TargetsStage/>
    :tacks => <TacksStage/>
    :export => <ExportStage/>
  }
}

view NoReadings() {
  <div class="panel empty">
    <p>"There are no readings to work with yet."</p>
    <button class="primary" on.click={focus.go_to(:log)}>"Add a log"</button>
  </div>
}
