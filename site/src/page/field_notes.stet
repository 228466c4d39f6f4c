// A dialog that explains the world, and lists its males and its years.
import icons { Icon }
import extra/data_table { Table, column }
import widgets/dialog { Dialog }
import widgets/tabs
import ./maps { Maps }
import ./news
import ./play

table Chapter | title: Str {
  guide       | "Guide"
  males       | "Males"
  years       | "Years"
  maps        | "Maps"
}

action ask_to_start_over() {
  skip if running

  is_sure = await dialog.confirm(
    "Leave this prairie?",
    detail: "Its birds, its grounds and the notes on its years will be lost.",
    accept: "Start afresh",
    decline: "Keep it",
    is_destructive: true,
  )

  if is_sure { play.start_over() }
}

pub view FieldNotes() {
  var chapter = Chapter.guide

  <Dialog class="notes" aria-label="The field notes" on.close={play.set_reading(false)}>
    <h2>
      "Field notes"
      if play.is_other_shown { <small class="other">" {news.other_title}"</small> }
    </h2>
    <tabs.Tabs
      id="notes"
      aria-label="Chapters"
      items={Chapter.all}
      selected={@chapter}
      on.select={@chapter = value}
    >
      view label(tab) { {tab.title} }
    </tabs.Tabs>
    <tabs.Panel id="notes" class="chapter">
      match @chapter {
        :guide => <Guide/>
        :males => <Males/>
        :years => <Years/>
        :maps => <Maps/>
      }
    </tabs.Panel>
    <footer>
      <button on.click={ask_to_start_over()}>"Start a new prairie"</button>
      <button class="primary" on.click={play.set_reading(false)}>"Close"</button>
    </footer>
  </Dialog>
}

view Guide() {
  <dl>
    <dt>"Males"</dt>
    <dd>
      "are dark, with orange air sacs. Every stamp costs energy, so they must leave for the berries."
    </dd>
    <dt>"Hens"</dt>
    <dd>
      "are pale. Each watches three to five males, weighs their stamps against their company, and chooses one."
    </dd>
    <dt>"Decoys"</dt>
    <dd>"are blue. They pass for company, but never mate. Tap one to pick it up."</dd>
    <dt>"Gold"</dt>
    <dd>"on the grass is a reputation. Lesser males fight for the places around it."</dd>
    <dt>"Rings"</dt>
    <dd>"outlast the winter and draw the birds back. Three good years make a tradition."</dd>
  </dl>
  <p>
    <b>"Clap"</b>
    " (C) in the spring, and the hens flee. Those who haven't chosen forget the males they've seen, and start over if there's time. Try clapping just after backing an underdog late."
  </p>
  <p>
    <b><Icon name={icons.split}/>" Without decoys"</b>
    " (W) switches to another prairie, which had the same start as yours, keeps the same time and hears the same claps, but never gets a decoy. Any nudge changes who meets whom, so some of the differences are only chance. The maps compare the two."
  </p>
  <p>
    "Try backing an underdog for two springs. Then gather your decoys, hurry the years, and see whether his ground outlives him."
  </p>
  <p class="muted">"Scroll or pinch to look closer, and drag to look around."</p>
}

view Males() {
  live rows = news.standings(play.world)
  live columns = [
    column("name", "Male", width: 90),
    column("vigor", "Stamps a bout", width: 140, numeric: true),
    column("matings", "Matings", width: 100, numeric: true),
  ]
  live males = data_table.table(@rows, row => row.name, @columns, is_paged: false)

  <Table table={@males} label="This year's males" cards={false} class="rows"/>
}

view Years() {
  live rows = news.years(play.world.annals).reversed()
  live columns = [
    column("year", "Year", width: 80),
    column("name", "Favorite", width: 130),
    column("vigor", "Stamps a bout", width: 140, numeric: true),
    column("matings", "Matings", width: 100, numeric: true),
    column("help", "Help", width: 110),
  ]
  live years = data_table.table(@rows, row => "{row.year}", @columns, is_paged: false)

  <Table
    table={@years}
    label="Each year's favorite"
    empty={news.no_springs}
    cards={false}
    class="rows"
  />
}
