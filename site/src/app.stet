import widgets/tooltips
import ./chain_list { ChainList }
import ./masthead { Masthead }
import ./now_card { NowCard }
import ./stage { Stage }
import ./toolbar { Hint, Toolbar }
import ./wind_card { WindCard }

view Page() {
  <div class="app dark">
    <Masthead/>
    <main>
      <div class="landscape">
        <Toolbar/>
        <Stage/>
        <Hint/>
      </div>
      <aside>
        <NowCard/>
        <ChainList/>
        <WindCard/>
      </aside>
    </main>
    <tooltips.Tooltips/>
  </div>
}
