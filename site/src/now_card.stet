// The chord that's playing, and the power behind it.
import ./weather
import ./tone

pub view NowCard() {
  live chord = tone.chord_of(weather.tones)
  live name = @chord.name()
  live watts = tone.total_watts(weather.tones)
  live most_watts = tone.watts_in_full_sun(weather.tones)

  <section class="bed now" aria-label="Now playing">
    <p class="chord" class.long={@name.char_count() > 10}>{@name}</p>
    <p class="power"><b>"{@watts.with_commas()} W"</b>" of {@most_watts.with_commas()}"</p>
    <p class="notes">{@chord.spelling()}</p>
    <div class="meter" aria-hidden="true">
      for tone in weather.tones {
        <span
          style.background-color={tone.flower.color}
          style.width="{F64(tone.watts()) * 100.0 / F64(@most_watts)}%"
        ></span>
      }
    </div>
  </section>
}
