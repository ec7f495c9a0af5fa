// Draws quantities against time, one above another. Dragging across them zooms in.
import icons { Icon }
import ./traces { Quantity, Trace, discarded_shade, gap_lines, height, verdict_bands, width }
import ../rules/sieve { Verdict }
import ../show
import ../state/stretch

// Both are shares of the timeline's width.
data Drag { from: F64, to: F64 }

// Anything shorter is a click.
const shortest_drag = 0.01

live gaps = gap_lines(stretch.shown)
live shade = discarded_shade(stretch.shown)

fn position_at(share: F64) -> Int {
  (share * F64(stretch.shown.size)).to_int_clamped(0, max(stretch.shown.size - 1, 0))
}

fn share_of(event: PointerEvent) -> F64 { (event.x / max(event.width, 1.0)).clamp(0.0, 1.0) }

pub view Timeline(quantities: [Quantity], shows_verdicts: Bool, is_damped: Bool) {
  var drag: Drag? = none

  fn follow(event: PointerEvent) {
    stretch.point_at(position_at(share_of(event)))
    @drag = @drag.map(it => Drag { ..it, to: share_of(event) })
  }

  fn finish() {
    done = @drag.take() else return
    if (done.to - done.from).abs() >= shortest_drag {
      stretch.narrow_to(position_at(done.from), position_at(done.to))
    }
  }

  <Navigation/>
  <div
    class="timeline"
    tabindex="-1"
    on.keydown.escape={@drag = none}
    on.pointerdown={
      if event.button == 0 { @drag = Drag { from: share_of(event), to: share_of(event) } }
      follow(event)
    }
    on.pointermove={follow(event)}
    on.pointerup={finish()}
    on.pointercancel={@drag = none}
  >
    if shows_verdicts { <Verdicts/> }
    for quantity in quantities {
      <Lane quantity={quantity} is_shaded={shows_verdicts} is_damped={is_damped}/>
    }
    <div
      class="cursor"
      style.left="{100.0 * (F64(stretch.cursor) + 0.5) / F64(max(stretch.shown.size, 1))}%"
    ></div>
    if @drag is some(held) {
      <div
        class="brush"
        style.left="{100.0 * min(held.from, held.to)}%"
        style.width="{100.0 * (held.to - held.from).abs()}%"
      ></div>
    }
  </div>
  <Times/>
  <div class="scrubbers">
    <span>"Stretch"</span>
    <stretch.Slider/>
    <span>"Reading"</span>
    <input
      type="range"
      aria-label="Reading"
      min="0"
      max={stretch.shown.size - 1}
      value={stretch.cursor}
      on.input={stretch.point_at(value)}
    />
  </div>
}

view Navigation() {
  from = stretch.shown.first() else return
  to = stretch.shown.last() else return

  <div class="navigation">
    <p>
      <b>{show.span(from.sample.time, to.sample.time)}</b> <span class="note">
        "Drag across to zoom in"
      </span>
    </p>
    <button
      class="ghost icon"
      aria-label="Earlier"
      disabled={stretch.is_whole}
      on.click={stretch.pan(-1)}
    >
      <Icon name={icons.chevron_left}/>
    </button>
    <button
      class="ghost icon"
      aria-label="Later"
      disabled={stretch.is_whole}
      on.click={stretch.pan(1)}
    >
      <Icon name={icons.chevron_right}/>
    </button>
    <button class="ghost icon" aria-label="Zoom in" on.click={stretch.zoom_in()}>
      <Icon name={icons.zoom_in}/>
    </button>
    <button
      class="ghost icon"
      aria-label="Zoom out"
      disabled={stretch.is_whole}
      on.click={stretch.zoom_out()}
    >
      <Icon name={icons.zoom_out}/>
    </button>
    <button class="ghost" disabled={stretch.is_whole} on.click={stretch.show_all()}>
      "Show all"
    </button>
  </div>
}

view Verdicts() {
  live bands = verdict_bands(stretch.shown)

  <svg
    class="bands"
    viewBox="0 0 {width} {height}"
    preserveAspectRatio="none"
    role="img"
    aria-label="What became of each reading"
  >
    for verdict in Verdict.all {
      <path class="verdict-{verdict.name}" d={@bands[Int(verdict)]}/>
    }
  </svg>
}

view Lane(quantity: Quantity, is_shaded: Bool, is_damped: Bool) {
  live trace = Trace(if is_damped { stretch.damped[..] } else { stretch.undamped[..] }, quantity)

  <figure class="lane {quantity.name}">
    <figcaption>{quantity.label}</figcaption>
    <small class="highest">{quantity.axis_label(@trace.highest)}</small>
    <small class="lowest">{quantity.axis_label(@trace.lowest)}</small>
    <svg viewBox="0 0 {width} {height}" preserveAspectRatio="none" aria-hidden="true">
      if is_shaded { <path class="shade" d={@shade}/> }
      <path class="gaps" d={@gaps}/>
      <path class="trace" d={@trace.path}/>
    </svg>
  </figure>
}

view Times() {
  <div class="times">
    for quarter in 0..=4 {
      judged = stretch.shown.get((stretch.shown.size - 1) * quarter / 4) else continue
      <span>"{show.day(judged.sample.time)} {show.clock(judged.sample.time)}"</span>
    }
  </div>
}
