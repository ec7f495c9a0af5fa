// A histogram for each tack, back to back: starboard's rises from the line, and port's hangs below.
import ../rules/evidence { Bars }
import ../rules/wind { Tack }

const width = 360.0
const middle = 88.0
const tallest_bar = 58.0

// A value to point out. One that's about a single tack is drawn on that side alone.
pub data Marker { kind: MarkerKind, label: Text, value: Int }
pub type MarkerKind = target | old | port | starboard

fn x_of(bars: Bars, value: Int) -> F64 {
  (width * F64(value - bars.start) / F64(bars.end() - bars.start)).round_to(1)
}

pub view Butterfly(label: Str, port: [Int], starboard: [Int], markers: [Marker], tick: view(Int)) {
  live values = port + starboard + markers.map(it => it.value)
  live bars = Bars.covering(@values.min() else 0, @values.max() else 0)
  live counts = [@bars.tally(port), @bars.tally(starboard)]
  live fullest = max(@counts.flat_map(it => it).max() else 1, 1)

  <svg class="butterfly" viewBox="-14 0 {width + 28.0} 196" role="img" aria-label={label}>
    for tack in Tack.all {
      <g class="bars {tack.name}">
        for i, count in @counts[Int(tack)] key i {
          if count == 0 { continue }
          height = max(tallest_bar * F64(count) / F64(@fullest), 1.0).round_to(1)
          <rect
            x={x_of(@bars, @bars.start + i * @bars.width)}
            y={if tack == :port { middle + 1.0 } else { middle - 1.0 - height }}
            width={width / F64(@bars.count) - 1.0}
            height={height}
          />
        }
        <text x="-12" y={if tack == :port { middle + 60.0 } else { middle - 52.0 }}>
          {tack.label}
        </text>
      </g>
    }
    <path class="axis" d="M0 {middle}H{width}"/>
    for i in 0..=@bars.count {
      value = @bars.start + i * @bars.width
      if value % (@bars.width * if @bars.count > 9 { 5 } else { 2 }) == 0 {
        <text x={x_of(@bars, value)} y="192">tick(value)</text>
      }
    }
    for marker in markers key marker.kind {
      <MarkerLine marker={marker} x={x_of(@bars, marker.value)}/>
    }
  </svg>
}

view MarkerLine(marker: Marker, x: F64) {
  (top, bottom, label_y) = match marker.kind {
    :target => (18.0, 150.0, 13.0)
    :old => (26.0, 158.0, 171.0)
    :starboard => (18.0, middle, 13.0)
    :port => (middle, 158.0, 171.0)
  }

  <g class="marker {marker.kind.name}">
    <path d="M{x} {top}V{bottom}"/>
    <text x={x.clamp(24.0, width - 24.0)} y={label_y}>{marker.label}</text>
  </g>
}
