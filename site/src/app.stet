import ./map { LandMap }
import ./panel { Panel }

view Page() {
  <div class="page light">
    <header><h1>"The Matriarch’s " <em>"Double Meanings"</em></h1></header>
    <main>
      <div class="land"><LandMap/></div>
      <Panel/>
    </main>
  </div>
}
