import ./page/captions { Favorites, Labels, Masthead }
import ./page/stage { Stage }

view Page() {
  <main class="dark">
    <Stage/>
    <Labels/>
    <Masthead/>
    <Favorites/>
  </main>
}
