import ./stage { Stage }
import ./toolbar { Hint, Toolbar }
import ./wind_card { WindCard }

view Page() {
  <div class="app dark">
    <header class="masthead">
      <h1>"Solar Farm " <em>"Drone Garden"</em></h1>
    </header>
    <main>
      <div class="landscape">
        <Toolbar/>
        <Stage/>
        <Hint/>
      </div>
      <aside>
        <WindCard/>
      </aside>
    </main>
  </div>
}
