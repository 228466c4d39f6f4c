// The words that lie over the picture.
import icons { Icon }
import shading { Vec2, vec2 }
import ../life/calendar
import ../picture/camera
import ../rules/season { hen_count }
import ./news
import ./play
import ./stage

pub view Masthead() {
  live date = play.world.date

  <header class="panel masthead">
    <h1>"The Stamping Ground"</h1>
    <p class="date">"Year {@date.year()} · {@date.phase().title}"</p>
    <div class="year">
      <span style.left="{F64(@date.second()) * 100.0 / F64(calendar.year_seconds)}%"></span>
    </div>
    <p class="headline" role="status">{news.headline(play.worlds)}</p>
  </header>
}

pub view Favorites() {
  live favorites = news.standings(play.world)[..3].filter(standing => standing.matings > 0)

  <aside class="panel favorites">
    <h2>"{play.world.season.matings.sum()} of {hen_count} hens have chosen"</h2>
    <ol>
      for standing in @favorites {
        <li style.--share="{standing.matings * 100 / hen_count}%">
          <b>{standing.name}</b>
          <small>{news.talent(standing.vigor)}</small>
          <span><Icon name={icons.heart}/>{standing.matings}</span>
        </li>
      }
    </ol>
  </aside>
}

// The names of the traditional grounds, and of the males who are in fashion.
pub view Labels() {
  for ground in play.world.annals.grounds key ground.founder.year {
    if not ground.is_tradition() { continue }
    <Label at={camera.to_picture(ground.center + vec2(0, -6), height: 1.5)} class="panel ground">
      <b>{ground.name()}</b>
      <small>{news.origin(ground)}</small>
    </Label>
  }

  for id, male in play.world.males key id {
    is_notable = male.fame >= news.notable_fame and play.world.date.phase() == :spring
    if not is_notable and play.followed != :male(id) { continue }
    <Label at={camera.to_picture(male.body.at, height: male.body.height + 1.7)} class="name">
      {male.identity.name}
    </Label>
  }
}

view Label(at: Vec2, children: view(), ...span) {
  live pixel = stage.camera.to_window(at).to_f64()

  <div class="label" style.left="{@pixel.x}px" style.top="{@pixel.y}px">
    <span ...>children()</span>
  </div>
}
