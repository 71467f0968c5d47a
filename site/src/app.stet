import widgets/dialog
import ./controls { Controls }
import ./duet { Duet }
import ./history { History }
import ./keyboard { Keyboard }
import ./score { Score }
import ./session
import ./sound { Sound, Synthesizer }
import ./stage { Stage }

with Sound = Synthesizer {}

// However a key comes to be pressed, the Maestro is hushed first.
claim before Duet.press() { Synthesizer.hush_clarinet called }

// Nothing else can play the clarinet, or take a note from the duet and drop it.
claim never uses Sound.play_clarinet except [session.tick]
claim never uses Duet.advance except [session.tick]

// He starts over only if the player has agreed to forget this duet.
claim before session.start_over() { dialog.confirm returned true }

view Page() {
  // While nothing has the focus, this hears only a copy of a key's event, which has lost its time.
  <main
    class="dark"
    tabindex="-1"
    autofocus
    on.keydown={keyboard.key_down(event)}
    on.keyup={keyboard.key_up(event)}
  >
    <Stage/>
    <Score/>
    <Keyboard/>
    <Controls/>
    if not session.duet.rounds.is_empty() { <History/> }
    <dialog.ConfirmDialog/>
  </main>
}
