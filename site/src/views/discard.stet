// The stage that shows which readings were left out, and why.
import icons { Icon }
import ./controls { Dial }
import ../charts/timeline { Timeline }
import ../rules/sieve { Judged, Limits, Spell, Verdict }
import ../show
import ../state/pipeline
import ../state/stretch
import ../state/workspace

table reason(verdict: Verdict) -> Str {
  :kept           => "Steady sailing"
  :engine         => "Running, or just before or after"
  :engine_unknown => "The log doesn't say. Vouch for it under Log"
  :struck         => "You left these out"
  :stopped        => "Under half a knot"
  :maneuver       => "A tack, gybe or turn, and its recovery"
  :gap            => "The log is silent for over 15 seconds"
  :sensor         => "No wind at all, or a spike in boat speed"
  :unsteady       => "The wind or the speed swung"
  :off_table      => "No row or column is near enough"
}

pub view DiscardStage() {
  <div class="with-controls">
    <div class="stack">
      <LimitControls/>
      <StruckSpells/>
    </div>
    <div class="stack">
      <Tally/>
      <section class="panel">
        <Timeline
          quantities={[:boat_speed, :true_angle, :true_speed]}
          shows_verdicts={true}
          is_damped={true}
        />
        if stretch.shown.get(stretch.cursor) is some(judged) { <Readout judged={judged}/> }
      </section>
    </div>
  </div>
}

view LimitControls() {
  <section class="panel">
    <header><h2>"What to discard"</h2></header>
    <Dial knob={:turn}>"Any wider is a maneuver, as is every tack or gybe."</Dial>
    <Dial knob={:settle}>
      "After a maneuver or the engine. The 15 seconds before always go too."
    </Dial>
    <Dial knob={:wind_swing}/>
    <Dial knob={:angle_swing}/>
    <Dial knob={:speed_swing}>
      "A swing is from lowest to highest, in the half minute around a reading."
    </Dial>
    <Dial knob={:damping}>
      "For waves. Speeds and wind angle become their means over this long either side."
    </Dial>
    <button
      disabled={pipeline.limits == Limits {}}
      on.click={workspace.adjust(it => it.limits = Limits {})}
    >
      "Use the usual limits"
    </button>
  </section>
}

fn strike_shown() {
  from = stretch.shown.first() else return
  to = stretch.shown.last() else return
  workspace.strike(Spell { from: from.sample.time, to: to.sample.time })
}

view StruckSpells() {
  <section class="panel" tabindex="-1">
    <header><h2>"Strike out by hand"</h2></header>
    <p class="note">
      "Zoom in on a tow, a torn sail or motoring that wasn't logged, and strike it out."
    </p>
    <button disabled={stretch.is_whole} on.click={strike_shown()}>
      <Icon name={icons.scissors}/>"Strike out the stretch shown"
    </button>
    <ul class="struck">
      for i, spell in pipeline.struck key i {
        when = show.span(spell.from, spell.to)
        <li>
          <button class="link" on.click={stretch.show_spell(spell)}>{when}</button>
          <button class="small" aria-label="Restore {when}" on.click={workspace.restore(spell)}>
            "Restore"
          </button>
        </li>
      }
    </ul>
  </section>
}

view Readout(judged: Judged) {
  sample = judged.sample

  <p class="readout">
    <b><i class="swatch verdict-{judged.verdict.name}"></i>{judged.verdict.label}</b>
    <span>{show.instant(sample.time)}</span>
    <span>"{show.knots(sample.boat_speed)} kn of boat speed"</span>
    <span>"{show.knots(sample.true_speed)} kn of wind, {show.off_the_bow(sample.true_angle)}"</span>
  </p>
}

view Tally() {
  <section class="panel">
    <header><h2>"What became of all {show.readings(pipeline.judged.size)}"</h2></header>
    <ul class="tally">
      for verdict in Verdict.all {
        count = pipeline.count_of(verdict)
        if count == 0 and verdict != :kept { continue }
        <li class="verdict-{verdict.name}">
          <b>
            "{verdict.label}: {count.with_commas()} ({show.share(count, pipeline.judged.size)})"
          </b>
          <small>{reason(verdict)}</small>
        </li>
      }
    </ul>
  </section>
}
