// The words that lie over the picture.
import icons { Icon }
import shading { Vec2 }
import ../life/calendar
import ../picture/camera
import ../rules/season { hen_count }
import ./news
import ./outlines
import ./play
import ./stage
import ./traditions

pub view Masthead() {
  live date = play.world.date

  <header class="panel masthead">
    <h1>"The Stamping Ground"</h1>
    <p class="date">"Year {@date.year()} · {@date.phase().title}"</p>
    <div class="year">
      <span style.left="{F64(@date.second()) * 100.0 / F64(calendar.year_seconds)}%"></span>
    </div>
    <p class="headline" role="status">{news.headline(play.worlds)}</p>
  </header>
}

pub view Favorites() {
  live favorites = news.standings(play.world)[..3].filter(standing => standing.matings > 0)

  <aside class="panel favorites">
    <h2>"{play.world.season.matings.sum()} of {hen_count} hens have chosen"</h2>
    <ol>
      for standing in @favorites {
        <li style.--share="{standing.matings * 100 / hen_count}%">
          <b>{standing.name}</b>
          <small>{news.talent(standing.vigor)}</small>
          <span><Icon name={icons.heart}/>{standing.matings}</span>
        </li>
      }
    </ol>
  </aside>
}

// The names of the traditional grounds, and of the males who are in fashion.
pub view Labels() {
  <Traditions/>
  for id, male in play.world.males key id {
    if not play.has_name_tag(id) { continue }
    <Label at={outlines.name_tag_foot(male)} class="name">{male.identity.name}</Label>
  }
}

// Each tradition's label, with a line to its ground. One that has no place is drawn unseen, so that
// it can be measured.
view Traditions() {
  <svg class="pointers" aria-hidden="true">
    for k, place in traditions.places key k {
      from = place?.center else continue
      to = stage.camera.to_window(camera.to_picture(traditions.grounds[k].center))
      <line x1={from.x} y1={from.y} x2={to.x} y2={to.y}/>
    }
  </svg>
  for k, ground in traditions.grounds key k {
    place = if k < traditions.places.size { traditions.places[k] } else { none }
    at = place?.center else Vec2.zero()
    <div
      class="label sign"
      class.unplaced={place is none}
      style.left="{at.x}px"
      style.top="{at.y}px"
    >
      <span id="ground-{k}" class="panel ground">
        <b>{ground.name()}</b>
        <small>{news.origin(ground)}</small>
      </span>
    </div>
  }
}

view Label(at: Vec2, children: view(), ...span) {
  live pixel = stage.camera.to_window(at).to_f64()

  <div class="label" style.left="{@pixel.x}px" style.top="{@pixel.y}px">
    <span ...>children()</span>
  </div>
}
