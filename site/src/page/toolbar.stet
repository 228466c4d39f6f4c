// The buttons along the bottom, and their keys.
import icons { Icon }
import widgets/shortcuts
import ../life/decoys
import ./news
import ./play

pub table Command | label: Str          | keys: Str {
  back_underdog   | "Back an underdog"  | "u"
  gather_decoys   | "Gather the decoys" | "g"
  without_decoys  | "Without decoys"    | "w"
  clap            | "Clap"              | "c"
  pause           | "Pause"             | "p"
  hurry           | "Hurry the years"   | "h"
  field_notes     | "Field notes"       | "n"
}

const copying_tip = "How far hens go by a male's company, and not his effort"

live commands = Command.all.map(id => shortcuts.Command { id, label: id.label, keys: id.keys })
var listener = shortcuts.Listener()

pub fn hear(event: KeyEvent) {
  if event.repeat { return }
  if @listener.press(event, @commands) is some(command) { run(command) }
}

fn run(command: Command) {
  match command {
    :back_underdog => play.back(play.world.underdog())
    :gather_decoys => play.gather_decoys()
    :without_decoys => play.switch_prairies()
    :clap => play.clap()
    :pause => play.toggle_pause()
    :hurry => play.toggle_hurry()
    :field_notes => play.set_reading(true)
  }
}

pub view Toolbar() {
  live decoys_out = play.world.decoys.all.size

  if play.is_other_shown {
    <p class="panel hint other" role="status">{news.other_title}</p>
  } else if play.needs_hint {
    <p class="panel hint">
      "Tap the grass beside a dancer to put down a decoy hen, or tap a bird to follow it."
    </p>
  }
  <footer class="panel tools">
    <Tool command={:back_underdog} class="primary worded" disabled={play.is_other_shown}>
      <Icon name={icons.bird}/>"Back an underdog"
    </Tool>
    <Tool command={:gather_decoys} class="ghost worded" disabled={@decoys_out == 0}>
      <Icon name={icons.hand}/>"{@decoys_out} of {decoys.limit} decoys out"
    </Tool>
    <Tool command={:without_decoys} class="ghost switch" aria-pressed={play.is_other_shown}>
      <Icon name={icons.split}/><span>"Without decoys"</span>
    </Tool>
    <label data-tip={copying_tip}>
      "Hens copy"
      <input
        type="range"
        aria-label="Hens copy"
        data-tip={copying_tip}
        min="5"
        max="95"
        step="5"
        value={play.world.copying}
        on.input={play.set_copying(value)}
      />
      <output>"{play.world.copying}%"</output>
    </label>
    <Tool command={:clap} class="ghost clap" disabled={not play.world.can_clap()}>
      <Icon name={icons.volume_2}/>"Clap"
    </Tool>
    <Tool command={:pause} class="ghost icon" aria-pressed={play.is_paused}>
      <Icon name={if play.is_paused { icons.play } else { icons.pause }}/>
    </Tool>
    <Tool command={:hurry} class="ghost icon" aria-pressed={play.is_hurried}>
      <Icon name={icons.fast_forward}/>
    </Tool>
    <Tool command={:field_notes} class="ghost icon"><Icon name={icons.book_open}/></Tool>
  </footer>
}

view Tool(command: Command, children: view(), ...button) {
  <button
    aria-label={command.label}
    data-tip={command.label}
    data-tip-keys={command.keys.upper_ascii()}
    on.click={run(command)}
    ...
  >
    children()
  </button>
}
