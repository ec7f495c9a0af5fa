// The stage that corrects the sensors.
import ./controls { Dial }
import ../charts/butterfly { Butterfly, Marker }
import ../rules/wind { Calibration, Percent, VaneOffset }
import ../show
import ../state/pipeline
import ../state/workspace

fn set_vane(offset: VaneOffset) { workspace.adjust(it => it.calibration.vane = offset) }

fn set_wind(percent: Percent) {
  workspace.adjust(it => it.calibration.wind_percent = percent)
}

fn set_boat(percent: Percent) {
  workspace.adjust(it => it.calibration.boat_percent = percent)
}

fn signed_percent(percent: Int) -> Text { "{show.sign(percent)}{percent.abs()}%" }

pub view CalibrateStage() {
  now = pipeline.calibration

  <div class="with-controls">
    <section class="panel">
      <header><h2>"Correct the sensors"</h2></header>
      <Dial
        label="Wind vane"
        shown={show.signed_degrees(now.vane)}
        amount={now.vane}
        least={-300}
        most={300}
        on.set={set_vane(value)}
      >
        "Added to every apparent wind angle. Plus turns it to starboard."
      </Dial>
      <Dial
        label="Wind speed"
        shown={signed_percent(now.wind_percent)}
        amount={now.wind_percent}
        least={-30}
        most={30}
        on.set={set_wind(value)}
      >
        "For cups that are worn, or that sit in the sails' upwash."
      </Dial>
      <Dial
        label="Boat speed"
        shown={signed_percent(now.boat_percent)}
        amount={now.boat_percent}
        least={-30}
        most={30}
        on.set={set_boat(value)}
      >
        "Check the paddlewheel against GPS in slack water."
      </Dial>
      <button
        disabled={now == Calibration {}}
        on.click={workspace.adjust(it => it.calibration = Calibration {})}
      >
        "Clear the corrections"
      </button>
    </section>
    <VaneCheck/>
  </div>
}

view VaneCheck() {
  angles = pipeline.close_hauled

  <section class="panel">
    <header>
      <h2>"Is the vane straight?"</h2>
      <p>"Apparent wind angle while sailing steadily upwind"</p>
    </header>
    if (angles.median(:port), angles.median(:starboard)) is (some(port), some(starboard)) {
      <Advice port={port} starboard={starboard}/>
      <Butterfly
        label="Close-hauled wind angles on each tack"
        port={angles.port}
        starboard={angles.starboard}
        markers={[
          Marker { kind: :port, label: show.degrees(port), value: port },
          Marker { kind: :starboard, label: show.degrees(starboard), value: starboard },
        ]}
      >
        view tick(angle) { "{show.angle_mark(angle)}°" }
      </Butterfly>
      <p class="note">
        "A boat points about as high on either tack, so the two heaps should face each other. Wind "
        "shear can part them too, so trust several days more than one."
      </p>
    } else {
      <p class="empty">"This check needs 100 steady upwind readings on each tack."</p>
    }
  </section>
}

view Advice(port: Int, starboard: Int) {
  <div class="question advice" class.open={pipeline.better_vane is not none}>
    <p>
      "The median is {show.degrees(port)} on port and {show.degrees(starboard)} on starboard"
      if pipeline.better_vane is none { ", so there's nothing to suggest." } else { "." }
    </p>
    if pipeline.better_vane is some(offset) {
      <button class="primary" on.click={set_vane(offset)}>
        "Set the vane to {show.signed_degrees(offset)}"
      </button>
    }
  </div>
}
