// The card about the bird that the viewer is following, and the notice that's left when it dies.
import icons { Icon }
import ../life/hen { Plan }
import ../life/world { Bird }
import ../rules/opinion { MaleId, Visit }
import ../rules/season { HenId }
import ../rules/stamina { Activity }
import ./news
import ./play

pub view BirdCard() {
  subject = play.subject else return

  match subject {
    :living(bird) => <Following bird={bird}/>
    :dead(who, last_year) => {
      <section class="panel notice" aria-label="The bird that you followed">
        <Close label="Dismiss"/>
        <p role="alert">{news.death(who, last_year)}</p>
      </section>
    }
  }
}

view Close(label: Str) {
  <button class="ghost icon small close" aria-label={label} on.click={play.follow(none)}>
    <Icon name={icons.x}/>
  </button>
}

view Following(bird: Bird) {
  <section class="panel bird" aria-label="The bird that you're following">
    <Close label="Stop following"/>
    match bird {
      :male(id) => <AboutMale id={id}/>
      :hen(id) => <AboutHen id={id}/>
    }
  </section>
}

fn name_of(id: MaleId) -> Text { play.world.males[id].identity.name }

fn admirers(hens: Int, decoys: Int) -> Text {
  living = hens.with_noun("hen", "hens")
  if decoys == 0 { living } else { "{living}, {decoys.with_noun("decoy", "decoys")}" }
}

table doing(activity: Activity) -> Str {
  :dancing   => "Dancing"
  :leaving   => "Leaving to feed"
  :feeding   => "Feeding"
  :returning => "Claiming a ring"
}

view AboutMale(id: MaleId) {
  live male = play.world.males[id]
  live company = play.world.company()[id]
  live won_without_decoys = news.matings_without_decoys(play.worlds, id)

  <h2>
    {@male.identity.name}
    if @male.identity.father is some(father) { <small>", son of {father}"</small> }
  </h2>
  <p>{doing(@male.stamina.activity)}</p>
  <dl>
    <dt>"Energy"</dt>
    <dd><meter aria-label="Energy" max={stamina.capacity} value={@male.stamina.energy}></meter></dd>
    <dt>"Talent"</dt>
    <dd>{news.talent(@male.identity.vigor)}</dd>
    <dt>"Best effort"</dt>
    <dd>"{@male.identity.vigor} stamps a bout"</dd>
    <dt>"Company"</dt>
    <dd>{admirers(@company.hens, @company.decoys)}</dd>
    <dt>"Matings"</dt>
    <dd>"{play.world.season.matings[id]} this year"</dd>
    if @won_without_decoys is some(won) {
      <dt>"Without decoys"</dt>
      <dd>{won}</dd>
    }
    <dt>"First spring"</dt>
    <dd>"Year {@male.identity.first_year}"</dd>
  </dl>
  <button class="small" disabled={play.is_other_shown} on.click={play.back(id)}>
    "Give him three decoys"
  </button>
}

fn intention(plan: Plan) -> Text {
  match plan {
    :waiting => "Looking around"
    :approaching(id) => "Going to see {name_of(id)}"
    :watching(id, _) => "Watching {name_of(id)}"
    :accepting(id) => "Going back to {name_of(id)}"
    :preening(id) => "Preening beside {name_of(id)}"
    :fleeing(_) => "Taking fright"
    :going_home => "Going home"
    :nesting => "Hidden in the grass"
    :leading_chicks => "Out with her chicks"
  }
}

view AboutHen(id: HenId) {
  live courtship = play.world.season.hens[id]
  live best = @courtship.visits.map(visit => opinion.of(visit, play.world.copying)).max() else 0

  <h2>"A hen's opinion"</h2>
  <p>{intention(play.world.hens[id].plan)}</p>
  if @courtship.visits.is_empty() { <small>"She hasn't judged anyone yet."</small> }
  <ol>
    for visit in @courtship.visits key visit.male {
      <Verdict visit={visit} best={max(@best, 1)} is_mate={@courtship.mate == visit.male}/>
    }
  </ol>
}

// The bar has a part for his effort and a part for his company, and her best opinion fills it.
view Verdict(visit: Visit, best: Int, is_mate: Bool) {
  <li>
    <b>{name_of(visit.male)}</b>
    if is_mate {
      <span class="chosen" role="img" aria-label="Her choice"><Icon name={icons.heart}/></span>
    }
    <small class="effort">{Int(visit.stamps).with_noun("stamp", "stamps")}</small>
    <small class="company">{admirers(visit.hens, visit.decoys)}</small>
    <div class="bar">
      <i
        class="effort"
        style.width="{F64(opinion.for_effort(visit, play.world.copying) * 100) / F64(best)}%"
      ></i>
      <i
        class="company"
        style.width="{F64(opinion.for_company(visit, play.world.copying) * 100) / F64(best)}%"
      ></i>
    </div>
  </li>
}
