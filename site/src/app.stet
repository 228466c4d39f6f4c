import widgets/tooltips { Tooltips }
import ./page/captions { Favorites, Labels, Masthead }
import ./page/cards { BirdCard }
import ./page/field_notes { FieldNotes }
import ./page/play
import ./page/stage { Stage }
import ./page/toolbar { Toolbar }

view Page() {
  <main class="dark" on.keydown={toolbar.hear(event)}>
    <Stage/>
    <Labels/>
    <Masthead/>
    <Favorites/>
    <Toolbar/>
    <BirdCard/>
    if play.is_reading { <FieldNotes/> }
    <Tooltips/>
  </main>
}
