// The stage that shows how true wind comes from the wind felt aboard.
import ../charts/timeline { Timeline }
import ../charts/triangle { Triangle }
import ../rules/wind { Sample }
import ../show
import ../state/stretch

pub view TrueWindStage() {
  <div class="with-controls">
    <section class="panel">
      sample = stretch.undamped.get(stretch.cursor) else return
      <header><h2>"One reading"</h2><p>{show.instant(sample.time)}</p></header>
      <Triangle sample={sample}/>
      <Sum sample={sample}/>
      <p class="note">
        "A moving boat makes its own headwind. Take that out of the wind felt aboard, and what's left is the true wind."
      </p>
    </section>
    <section class="panel">
      <Timeline
        quantities={[:apparent_speed, :true_speed, :wind_direction]}
        shows_verdicts={false}
        is_damped={false}
      />
      <p class="note">
        "The true wind shouldn't care which way the boat points. If its direction steps at every tack, or its speed at every mark, a sensor needs correcting."
      </p>
    </section>
  </div>
}

view Sum(sample: Sample) {
  <dl class="facts">
    <dt class="apparent_speed">"Felt aboard"</dt>
    <dd>"{show.knots(sample.apparent_speed)} kn, {show.off_the_bow(sample.apparent_angle)}"</dd>
    <dt class="boat_speed">"Headwind"</dt>
    <dd>"{show.knots(sample.boat_speed)} kn"</dd>
    <dt class="true_speed">"True wind"</dt>
    <dd>"{show.knots(sample.true_speed)} kn, {show.off_the_bow(sample.true_angle)}"</dd>
    <dt>"Blowing from"</dt>
    <dd>{show.degrees(sample.wind_direction())}</dd>
  </dl>
}
