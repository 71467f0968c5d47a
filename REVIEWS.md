# Reviews

## 2027-01-08, of c9b4626

Two small bugs, both in the layout. I found none in the replies, turns, credits, finale or saving.

### Bugs

1. **A finale's note covers the label "Maestro".** At 568 by 320, in a new duet, tap "do mi do" 300 ms apart, hear out the reply, and press Finale.
   - Right: the label can be read. README.md says that every note and label is in sight in this window, during a curtain call too, and the finale's ticket says that no label and note cover each other.
   - Seen: his first note lies over the top half of "MAES", and stays there through the curtain call. It's much the same at 320 by 640, and the two overlap by 2 or 3 px at 844 by 390 and 1280 by 800. "do re mi re do" does it too, and after a lone "do" the note lies over the whole word. "sol mi do" is clear.
2. **In a wide font, the comment runs off the paper.** With only the DejaVu fonts installed, at 1024 by 600, tap "sol mi do" 300 ms apart in a new duet.
   - Right: the whole comment can be read. It's the page's advice to a beginner, and DejaVu Serif is a font that README.md says it's measured in.
   - Seen: its last line, "spot it.", is below the paper, dark on dark, and no scroll brings it back. It spills by 15 px there and at 1080 by 600, and by 5 px at 1024 by 700. At 1024 by 600 the valance also hides the top of the title. Both are fine in Liberation Serif.

### For the owner to decide

README.md gives both of these as rules.

- **Should 6 s be a hard limit?** He keeps one echo however long it is, and that passes 6 s at an ordinary beginner's pace. "sol fa mi re do" gets exactly 6 s at 700 ms a note, 6.5 s at 800 ms and 11.5 s at 1.8 s. "do re mi fa sol" at 1 s gets 7.5 s, about the wait that the ticket complains of. SPEC.md needs a run of the player's steps in every reply, so to fit he'd have to borrow fewer notes, speed up or shorten his ending.
- **Should a reload in the middle of a reply count as giving way?** Tap "sol mi do" 700 ms apart, and reload during his first note. All six of his notes are drawn as heard, and the keys invite you to take up a question that he never played. The ticket asks that what you see is what you hear, after a reload too.

### What I tried

All of it was on the built page, in Chromium. Nothing was judged by ear, on a real phone or in another browser.

- 1,800 random exchanges on a simulated clock, against a separate model of the rules, with all three patiences, interruptions, reloads, replays, encores and finales. Pitches, times, the score's notes, comments, credits, the marks on the keys and the list all agreed.
- Keys, a mouse and touches in real time: two fingers at once, a long touch, sliding off a key, Space and Enter, a key held into the dialog, buttons pressed twice, a dropped demonstration and Start over.
- An older duet that gave way before, at and after the end of the shorter reply.
- Duets of 100, 500 and 2,000 exchanges. The last opens in 3 s and answers, though its first key held the page up for about a second.
- 6,400 layouts of random duets, in two fonts, with and without a scroll bar. Besides the bugs, a very quick note in a long, slow phrase can touch its neighbor or a bracket at 568 by 320. At 320 wide with a scroll bar, "home" once just crossed the paper's edge in DejaVu Serif.
- Four slips in a scratch copy, which left all 167 claims proved: a key that cuts a reply short doesn't record it, a finished reply is recorded as cut short, he's given no pause, and his notes ignore the mood. The committed page has none of them, but only tests guard against them.

## 2027-01-08, of da7354f

A second look at the same code, mostly at the browser around the page. Four more bugs, none in the rules of a reply. The two above are still there.

### Bugs

1. **A key that's held as you go Back sticks, and he stops answering.** Come to the page from another one. Hold 3, press the mouse's Back button, let go of 3, and press Forward. Then tap "sol fa re".
   - Right: he answers after the pause. README.md says that leaving the window lets go of every key, and an earlier ticket had a lost release mended as a fault.
   - Seen: mi is still down. After 30 s he still says "I am all ears.", and Show me how does nothing. Pressing 3 again frees him, and he then answers "mi sol fa re mi" as one phrase. Switching tabs with a key down is fine.
2. **One touch can play two notes.** On a touch screen of 844 by 390, tap sol and mi. Then touch at (109, 345), 1 px off the right edge of the low do, and let the finger roll 6 px to the right before it lifts.
   - Right: one touch is one note. Do sounded, so the phrase is "sol mi do" and gets a question, as it does if the finger rolls 5 px.
   - Seen: re sounds too as the finger lifts. The phrase is "sol mi do re", and he says "You stopped on re, so he brings it home." The touch has to begin in the gap between two keys, in a strip 1 or 2 px wide. It happens at 390 by 750 and 1024 by 768 too.
   - A mouse can also add a note. On mi, press the left button and then the right, and let go of the left first. He answers "mi mi".
3. **The keys move at his first note, where a scroll bar takes up room.** In a new duet at 1280 by 800, with Chromium's ordinary scroll bars, play case 4 of the ticket, or any phrase.
   - Right: "no key moves", as the ticket's case 8 says of this window, and README.md of any duet.
   - Seen: a scroll bar appears, and every key jumps 7.5 px to the left. A mouse that played mi at x = 531, and hasn't moved, now plays fa. It's the same in six other windows, from 1366 by 657 to 1920 by 1080. At 768 by 1024 each key gets 2 px narrower. The scripts in test/ hide the scroll bars.
4. **In a high-contrast theme, no key lights, and the chosen settings are hard to read.** At 1280 by 800, with forced colors and a dark scheme, hold mi, let go, and hear the reply.
   - Right: the keys light as they're played, which is how he shows a beginner his reply, and each button can be read.
   - Seen: a key that's held, or that he's playing, looks like any other. "Sunny" and "Polite" are black on dark plum, a contrast of 2 to 1.

### For the owner to decide

- **Should the score go back to the latest exchange after a replay?** Play "sol mi do" and "re fa do", hearing out each reply, and replay exchange 1. Afterward the score still brackets "mi fa sol" as the "new question", and the comment says that he leaves a question on sol, while the keys invite "mi, do, re". Playing "mi fa sol" earns nothing.
- **Should the comment and the list follow what he really played?** The ticket says that they "show the reply as he plays it". Tap "sol mi do" 300 ms apart, and come in during his first note. The list says only "1. You bring it home", with no sign that he gave way. In a replay he plays the whole reply, under "He gave way before he could finish."

### What I tried

All of it was on the built page, in headless Chromium, which emulated the touches and the forced colors. Nothing was judged by ear, on a real phone or in another browser. Apart from the bugs above, these were fine:

- 300 random exchanges, played and saved on a build of the page from before the ticket (95c5b7f), and then opened in this one. The list, credits, open question, finale and program note were the same. The 160 replies that fitted were unchanged, and the other 140 were shorter.
- Back and Forward in the middle of a reply, two tabs with a change of settings in one, blocked storage, and saves that were cut short or out of range.
- Show me how, pressed twice, during a reply, and with Encore or Start over.
- About 1,700 touches at the keys' edges, and a first touch before the browser allows sound.
- Playing with the page scrolled to many places, in nine windows. It never scrolled by itself.
- 1,200 notes of live sound, with no growth in its load, and a processor slowed six times with 100 exchanges in the list. The rhythm held to about 20 ms.
- A default font of 24 px, and an upright phone of 375 by 553. There the ribbon clips the comment's last line, which README.md doesn't rule out.
