// The words that lie over the picture.
import icons { Icon }
import shading { Vec2 }
import ../life/calendar
import ../picture/camera
import ../rules/season { hen_count }
import ./news
import ./outlines
import ./panels
import ./placing { Area }
import ./play
import ./signs { Sign }
import ./stage

pub view Masthead() {
  live date = play.world.date

  <header class="panel masthead">
    <h1>"The Stamping Ground"</h1>
    <p class="date">"Year {@date.year()} · {@date.phase().title}"</p>
    <div class="year">
      <span style.left="{F64(@date.second()) * 100.0 / F64(calendar.year_seconds)}%"></span>
    </div>
    <p class="headline" role="status">{news.headline(play.worlds)}</p>
  </header>
}

pub view Favorites() {
  live favorites = news.standings(play.world)[..3].filter(standing => standing.matings > 0)

  <aside class="panel favorites">
    <h2>"{play.world.season.matings.sum()} of {hen_count} hens have chosen"</h2>
    <ol>
      for standing in @favorites {
        <li style.--share="{standing.matings * 100 / hen_count}%">
          <b>{standing.name}</b>
          <small>{news.talent(standing.vigor)}</small>
          <span><Icon name={icons.heart}/>{standing.matings}</span>
        </li>
      }
    </ol>
  </aside>
}

// The names of the traditional grounds, and of the males who are in fashion.
pub view Labels() {
  <Traditions/>
  for id, male in play.world.males key id {
    if not has_name_tag(id) { continue }
    <Label at={outlines.name_tag_foot(male)} class="name">{male.identity.name}</Label>
  }
}

fn has_name_tag(id: Int) -> Bool {
  is_notable = play.world.males[id].fame >= news.notable_fame and play.world.date.phase() == :spring
  is_notable or play.followed == :male(id)
}

fn around_males() -> List<Area> {
  var areas = List<Area>()
  for id, male in play.world.males {
    areas.push(outlines.around_male(male, stage.camera))
    if has_name_tag(id) { areas.push(outlines.around_name_tag(male, stage.camera)) }
  }

  areas
}

// A label stands where it hides no dancer and no panel hides it, with a line to its ground.
view Traditions() {
  var covered: List<Area> = []
  var sizes: List<Vec2> = []
  live grounds = play.world.annals.grounds.filter(ground => ground.is_tradition())
  live rings = play.world.males.map(male => male.ring())
  live around_rings = @rings.map(ring => outlines.around_dancer(ring, stage.camera))
  live decoys = play.world.decoys.all.map(decoy => decoy.at)
  live taken = @covered + @decoys.map(at => outlines.around_decoy(at, stage.camera))

  // A new label has no place until it has been measured.
  live measured = List.filled_by(min(@grounds.size, @sizes.size), k => Sign {
    ground: @grounds[k].center,
    size: @sizes[k],
  })

  live places = signs.arrange(@measured, @taken, @around_rings, () => around_males(), stage.camera)

  task measure {
    run while not @grounds.is_empty()

    loop {
      // Measuring makes the browser lay the page out, which would slow every frame.
      await sleep(125ms)
      @covered = panels.measure()
      @sizes =
        List.filled_by(@grounds.size, k => k).filter_map(k => panels.area_of("#ground-{k}")?.size)
    }
  }

  <svg class="pointers" aria-hidden="true">
    for k, place in @places key k {
      from = place?.center else continue
      to = stage.camera.to_window(camera.to_picture(@measured[k].ground))
      <line x1={from.x} y1={from.y} x2={to.x} y2={to.y}/>
    }
  </svg>
  for k, ground in @grounds key k {
    place = if k < @places.size { @places[k] } else { none }
    at = place?.center else Vec2.zero()
    <div
      class="label sign"
      class.unplaced={place is none}
      style.left="{at.x}px"
      style.top="{at.y}px"
    >
      <span id="ground-{k}" class="panel ground">
        <b>{ground.name()}</b>
        <small>{news.origin(ground)}</small>
      </span>
    </div>
  }
}

view Label(at: Vec2, children: view(), ...span) {
  live pixel = stage.camera.to_window(at).to_f64()

  <div class="label" style.left="{@pixel.x}px" style.top="{@pixel.y}px">
    <span ...>children()</span>
  </div>
}
