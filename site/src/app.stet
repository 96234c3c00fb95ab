import widgets/toasts
import widgets/tooltips
import ./chain_list { ChainList }
import ./cloud_list { CloudList }
import ./commands
import ./listening
import ./masthead { Masthead }
import ./now_card { NowCard }
import ./opening { OpeningQuestion }
import ./speaker { BrowserSpeaker, Speaker }
import ./stage { Stage }
import ./strip_chart { StripChart }
import ./studio
import ./toolbar { Hint, Toolbar }
import ./wind_card { WindCard }

// That task has the claim about what the speaker is sent.
claim never uses Speaker.play except [listening.keep_in_step]

// Only the code that asks first can put another garden in the place of the listener's.
claim never uses studio.open except [opening.offer, opening.OpeningQuestion]

with Speaker = BrowserSpeaker {}

view Page() {
  <div class="app dark" on.keydown={commands.key_down(event)}>
    <Masthead/>
    <main>
      <div class="landscape">
        <Toolbar/>
        <Stage/>
        <Hint/>
        <StripChart/>
      </div>
      <aside>
        <NowCard/>
        <WindCard/>
        <CloudList/>
        <ChainList/>
      </aside>
    </main>
    <OpeningQuestion/>
    <tooltips.Tooltips/>
    <toasts.ToastList/>
  </div>
}
