// The stage that corrects the sensors.
import ./controls { Dial }
import ../charts/butterfly { Butterfly, Marker }
import ../rules/wind { Calibration }
import ../show
import ../state/pipeline
import ../state/workspace

pub view CalibrateStage() {
  <div class="with-controls">
    <section class="panel">
      <header><h2>"Correct the sensors"</h2></header>
      <Dial knob={:vane}>"Added to every apparent wind angle. Plus turns it to starboard."</Dial>
      <Dial knob={:wind_percent}>"For cups that are worn, or that sit in the sails' upwash."</Dial>
      <Dial knob={:boat_percent}>"Check the paddlewheel against GPS in slack water."</Dial>
      <button
        disabled={pipeline.calibration == Calibration {}}
        on.click={workspace.adjust(it => it.calibration = Calibration {})}
      >
        "Clear the corrections"
      </button>
    </section>
    <VaneCheck/>
  </div>
}

view VaneCheck() {
  angles = pipeline.close_hauled

  <section class="panel vane">
    <header>
      <h2>"Is the vane straight?"</h2>
      <p>"Apparent wind angle while sailing steadily upwind"</p>
    </header>
    if (angles.median(:port), angles.median(:starboard)) is (some(port), some(starboard)) {
      <Advice port={port} starboard={starboard}/>
      <Butterfly
        label="Close-hauled wind angles on each tack"
        port={angles.on(:port)}
        starboard={angles.on(:starboard)}
        markers={[
          Marker { kind: :port, label: show.degrees(port), value: port },
          Marker { kind: :starboard, label: show.degrees(starboard), value: starboard },
        ]}
      >
        view tick(angle) { "{show.angle_mark(angle)}°" }
      </Butterfly>
      <p class="note">
        "A boat points about as high on either tack, so the two heaps should face each other. Wind "
        "shear can part them too, so trust several days more than one."
      </p>
    } else {
      <p class="empty">"This check needs 100 steady upwind readings on each tack."</p>
    }
  </section>
}

view Advice(port: Int, starboard: Int) {
  <div class="question advice" class.open={pipeline.better_vane is not none}>
    <p>
      "The median is {show.degrees(port)} on port and {show.degrees(starboard)} on starboard"
      if pipeline.better_vane is none { ", so there's nothing to suggest." } else { "." }
    </p>
    if pipeline.better_vane is some(offset) {
      <button class="primary" on.click={workspace.turn(:vane, offset)}>
        "Set the vane to {show.signed_degrees(offset)}"
      </button>
    }
  </div>
}
