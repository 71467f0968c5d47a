// The row of buttons under the keys.
import icons { Icon }
import ./preferences { Patience }
import ./scale { Mood }
import ./session

pub view Controls() {
  <div class="controls">
    <div class="row actions">
      <button
        class="primary"
        aria-disabled={session.is_players_turn}
        on.click={session.show_idea()}
      >
        <Icon name={icons.lightbulb}/>"Show me how"
      </button>
      <EncoreButton/>
    </div>
    <Choices label="Mood">
      for mood in Mood.all {
        <button aria-pressed={mood == preferences.mood} on.click={preferences.choose_mood(mood)}>
          {mood.label}
        </button>
      }
    </Choices>
    <Choices label="His patience">
      for patience in Patience.all {
        <button
          aria-pressed={patience == preferences.patience}
          on.click={preferences.choose_patience(patience)}
        >
          {patience.label}
        </button>
      }
    </Choices>
  </div>
}

view EncoreButton() {
  live is_replaying =
    session.duet.turn is :performing(performance) and performance.occasion != :reply

  // Some browsers swallow key events while a button that's really disabled has the focus.
  <button
    aria-disabled={session.duet.rounds.is_empty() or session.is_players_turn}
    on.click={if @is_replaying { session.stop() } else { session.play_again(0, :encore) }}
  >
    <Icon name={if @is_replaying { icons.square } else { icons.play }}/>
    if @is_replaying { "Stop" } else { "Encore" }
  </button>
}

view Choices(label: Str, children: view()) {
  <div class="row">
    <span class="muted" aria-hidden="true">{label}</span>
    <div class="segmented" role="group" aria-label={label}>children()</div>
  </div>
}
