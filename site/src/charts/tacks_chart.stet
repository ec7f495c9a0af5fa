// Draws each tack on its own side of a polar diagram, with the other's curve mirrored over it.
import ./polar_chart { Rings, WindArrow }
import ../rules/wind { Tack }
import ../show
import ../state/focus

pub view TacksChart() {
  <svg
    class="rose"
    viewBox="-322 -272 644 566"
    role="img"
    aria-label="Polar diagram of both tacks in {show.wind_mark(focus.cell.wind)} knots"
  >
    <Rings side={-1}/>
    <Rings side={1}/>
    <WindArrow/>
    for tack in Tack.all { <Side tack={tack}/> }
  </svg>
}

view Side(tack: Tack) {
  scale = polar_chart.scale
  side = if tack == :port { -1 } else { 1 }
  samples = polar_chart.chosen_samples.filter(it => it.tack() == tack)

  <g class="side {tack.name}">
    <text x={side * 270} y="-240">{tack.label}</text>
    <path class="cloud" d={scale.cloud(samples, side: side)}/>
    <path
      class="own"
      d={scale.curve(focus.column, it => it.on(tack).speed, (_, _) => true, side: side)}
    />
    <path
      class="mirrored"
      d={scale.curve(focus.column, it => it.on(tack).speed, (_, _) => true, side: -side)}
    />
    for cell in focus.column key cell.angle {
      speed = cell.on(tack).speed else continue
      point = scale.point(side * cell.angle, speed)
      <circle class.current={cell.place == focus.cell.place} cx={point.x} cy={point.y} r="4"/>
    }
  </g>
}
