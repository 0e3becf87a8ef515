import ./rules/survey { survey }
import ./scene/scene { Scene }

var landing = survey(:farm, :city, 1).start()

view Page() {
  <main class="game light meadow">
    <div class="stage"><Scene landing={@landing} climate={:meadow}/></div>
  </main>
}
