// The row of buttons under the keys.
import icons { Icon }
import ./preferences { Patience }
import ./scale { Mood }
import ./session

live is_replaying = session.duet.turn is :performing(performance) and performance.occasion != :reply

fn play_finale() {
  if not session.duet.can_play_again() { return }
  session.play_finale()
  Window.scroll_into_view("stage")
}

pub view Controls() {
  <div class="controls">
    <div class="row actions">
      <button
        class="primary"
        aria-disabled={session.is_players_turn}
        on.click={session.show_idea()}
      >
        <Icon name={icons.lightbulb}/>"Show me how"
      </button>
      <PlayButton
        label="Encore"
        icon={icons.play}
        is_playing={@is_replaying}
        on.play={session.play_again(0, :encore)}
      />
      <PlayButton
        label="Finale"
        icon={icons.sparkles}
        is_playing={session.duet.turn is :concluding(_)}
        on.play={play_finale()}
      />
    </div>
    <Choices label="Mood">
      for mood in Mood.all {
        <button aria-pressed={mood == preferences.mood} on.click={preferences.choose_mood(mood)}>
          {mood.label}
        </button>
      }
    </Choices>
    <Choices label="His patience">
      for patience in Patience.all {
        <button
          aria-pressed={patience == preferences.patience}
          on.click={preferences.choose_patience(patience)}
        >
          {patience.label}
        </button>
      }
    </Choices>
  </div>
}

view PlayButton(label: Str, icon: icons.Drawing, is_playing: Bool, on.play) {
  // Some browsers swallow key events while a button that's really disabled has the focus.
  <button
    aria-disabled={not session.duet.can_play_again()}
    on.click={if is_playing { session.stop() } else { on.play() }}
  >
    <Icon name={if is_playing { icons.square } else { icon }}/>
    if is_playing { "Stop" } else { {label} }
  </button>
}

view Choices(label: Str, children: view()) {
  <div class="row">
    <span class="muted" aria-hidden="true">{label}</span>
    <div class="segmented" role="group" aria-label={label}>children()</div>
  </div>
}
