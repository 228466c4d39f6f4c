import widgets/dialog
import widgets/tooltips { Tooltips }
import ./page/captions { Favorites, Labels, Masthead }
import ./page/cards { BirdCard }
import ./page/field_notes { FieldNotes }
import ./page/play
import ./page/stage { Stage }
import ./page/toolbar { Toolbar }

// Nothing brings a prairie back, so no control may discard one without asking.
claim before play.start_over() { dialog.confirm returned true }

view Page() {
  <main class="dark" on.keydown={toolbar.hear(event)}>
    <Stage/>
    <Labels/>
    <div class="panels">
      <Masthead/>
      <Favorites/>
      <Toolbar/>
      <BirdCard/>
    </div>
    if play.is_reading { <FieldNotes/> }
    <dialog.ConfirmDialog/>
    <Tooltips/>
  </main>
}
