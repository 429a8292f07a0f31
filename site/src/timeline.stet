// The clock under the hillside, which can be paused and dragged, with a mark for each start.
import icons { Icon }
import ./clock
import ./game
import ./rules/score { Pick }
import ./rules/starts { nearest_tenth, tenth }
import ./slider { Slider }
import ./words

// The slider counts in tenths of a second, from the first start.
live earliest = nearest_tenth(game.round.opening() - clock.zero)
live latest = nearest_tenth(game.round.closing() - clock.zero)

// The last notch may have been rounded down, but it still has to reach the end.
fn slide_to(notch: Int) {
  clock.set_to(if notch < @latest { notch * tenth } else { game.round.closing() - clock.zero })
}

pub view Timeline() {
  live is_still = game.phase == :still
  live label = if game.round.is_playing { "Pause" } else { "Play" }

  <div class="timeline dark">
    <button class="icon" aria-label={@label} title={@label} on.click={clock.play_or_pause()}>
      <Icon name={if game.round.is_playing { icons.pause } else { icons.play }}/>
    </button>
    <div class="track">
      for i, start in game.seen_starts key i {
        if clock.now >= start.time or game.has_watched {
          <Mark
            name="{i + 1}"
            time={start.time}
            is_raised={i % 2 == 1}
            class="{start.turbine.weight.name}-weight"
          />
        }
      }
      if game.round.is_revealed() { <HiddenMarks/> }
      <Slider
        handle={:clock}
        aria-label="Time"
        aria-valuetext="{words.tenths(clock.now)} seconds"
        min={@earliest}
        max={@latest}
        disabled={@is_still}
        notch={nearest_tenth(clock.now)}
        on.slide={slide_to(value)}
      />
    </div>
    <p class="clock">
      if @is_still { "Calm" } else { "{words.tenths(clock.now)} s" }
    </p>
  </div>
}

view HiddenMarks() {
  live order =
    List.filled_by(game.hidden_starts.size, i => i).sorted_by(i => game.hidden_starts[i].time)

  for place, i in @order key i {
    <Mark
      name={words.letter(Pick(i))}
      time={game.hidden_starts[i].time}
      is_raised={place % 2 == 1}
      class="lettered"
    />
  }
}

view Mark(name: Str, time: Int, is_raised: Bool, ...span) {
  percent = 100.0 * F64(time - @earliest * tenth) / F64((@latest - @earliest) * tenth)
  <span
    class="mark"
    class.raised={is_raised}
    class.passed={clock.now >= time}
    style.left="{percent.round_to(2)}%"
    ...
  >
    {name}
  </span>
}
