// The row of buttons under the keys.
import ./preferences { Patience }
import ./scale { Mood }

pub view Controls() {
  <div class="controls">
    <Choices label="Mood">
      for mood in Mood.all {
        <button aria-pressed={mood == preferences.mood} on.click={preferences.choose_mood(mood)}>
          {mood.label}
        </button>
      }
    </Choices>
    <Choices label="His patience">
      for patience in Patience.all {
        <button
          aria-pressed={patience == preferences.patience}
          on.click={preferences.choose_patience(patience)}
        >
          {patience.label}
        </button>
      }
    </Choices>
  </div>
}

view Choices(label: Str, children: view()) {
  <div class="row">
    <span class="muted" aria-hidden="true">{label}</span>
    <div class="segmented" role="group" aria-label={label}>children()</div>
  </div>
}
