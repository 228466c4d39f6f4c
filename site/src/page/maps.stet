// The chapter of the field notes that shows one spring from above, on both prairies.
import ../life/annals { Spring, ground_radius }
import ../life/prairie
import ./chart
import ./news
import ./play

pub view Maps() {
  var picked: Int? = none
  live own = play.worlds.own.annals.springs
  live other = play.worlds.other().annals.springs

  if @own.first() is some(first) and @own.last() is some(last) {
    year = @picked else last.year
    <label>
      <output>"Year {year}"</output>
      <input
        type="range"
        aria-label="Spring"
        min={first.year}
        max={last.year}
        value={year}
        on.input={@picked = value}
      />
    </label>
    <div class="maps">
      <SpringMap title="Your prairie" spring={@own[year - first.year]}/>
      <SpringMap title={news.other_title} spring={@other[year - first.year]}/>
    </div>
    <p class="muted">
      "A disc counts the matings at one ring. An outline is a ground, and a gold one is a tradition. The green patches are the thickets."
    </p>
  } else {
    <p class="empty">{news.no_springs}</p>
  }
}

view SpringMap(title: Str, spring: Spring) {
  names = chart.names(spring)
  frame = chart.frame(names)
  corner = frame.center - frame.size / 2

  // The small discs lie on top of the large ones, and all the numbers on top of those.
  tallies = spring.tallies.sorted_by(tally => -tally.matings)

  <figure aria-label={title}>
    <h3>{title}</h3>
    <svg
      viewBox="{corner.x} {corner.y} {frame.size.x} {frame.size.y}"
      font-size={chart.text_height}
    >
      for k, thicket in prairie.thickets key k {
        <circle class="thicket" cx={thicket.x} cy={thicket.y} r={prairie.thicket_radius}/>
      }
      for k, name in names key k {
        (center, from, to) = (name.ground.center, name.area.center, name.anchor())
        <g class="outline" class.tradition={name.ground.is_tradition()}>
          <circle cx={center.x} cy={center.y} r={ground_radius}/>
          <line x1={from.x} y1={from.y} x2={to.x} y2={to.y}/>
        </g>
      }
      for k, tally in tallies key k {
        <circle class="disc" cx={tally.ring.x} cy={tally.ring.y} r={chart.radius(tally)}/>
      }
      for k, tally in tallies key k {
        <text class="count" x={tally.ring.x} y={tally.ring.y}>{tally.matings}</text>
      }
      for k, name in names key k {
        at = name.area.center
        <text class="place" class.tradition={name.ground.is_tradition()} x={at.x} y={at.y}>
          {name.ground.name()}
        </text>
      }
    </svg>
    <figcaption>{news.summary(spring)}</figcaption>
  </figure>
}
