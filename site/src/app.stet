import widgets/dialog
import ./controls { Controls }
import ./duet { Duet }
import ./history { History }
import ./keyboard { Keyboard }
import ./score { Score }
import ./session
import ./sound { Sound, Synthesizer }
import ./stage { Stage }

with Sound = Synthesizer {}

// However a key comes to be pressed, the Maestro is hushed first.
claim before Duet.press() { Synthesizer.hush_clarinet called }

view Page() {
  <main class="dark" on.keydown={keyboard.key_down(event)} on.keyup={keyboard.key_up(event)}>
    <Stage/>
    <Score/>
    <Keyboard/>
    <Controls/>
    if not session.duet.rounds.is_empty() { <History/> }
    <dialog.ConfirmDialog/>
  </main>
}
