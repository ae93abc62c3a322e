// The page.
import ./page/game
import ./page/room { Room }

view Page() {
  <main>
    <Room/>
    if game.status is :missing { <p>"This page needs WebGPU."</p> }
  </main>
}
