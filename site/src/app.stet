import widgets/tooltips
import ./masthead { Masthead }
import ./stage { Stage }
import ./toolbar { Hint, Toolbar }
import ./wind_card { WindCard }

view Page() {
  <div class="app dark">
    <Masthead/>
    <main>
      <div class="landscape">
        <Toolbar/>
        <Stage/>
        <Hint/>
      </div>
      <aside>
        <WindCard/>
      </aside>
    </main>
    <tooltips.Tooltips/>
  </div>
}
