# Reviews

## 2027-01-08, of c9b4626

Two small bugs, both in the layout. I found none in the replies, turns, credits, finale or saving.

### Bugs

1. **A finale's note covers the label "Maestro".** At 568 by 320, in a new duet, tap "do mi do" 300 ms apart, hear out the reply, and press Finale.
   - Right: the label can be read. README.md says that every note and label is in sight in this window, during a curtain call too, and the finale's ticket says that no label and note cover each other.
   - Seen: his first note lies over the top half of "MAES", and stays there through the curtain call. It's much the same at 320 by 640, and the two overlap by 2 or 3 px at 844 by 390 and 1280 by 800. "do re mi re do" does it too, and after a lone "do" the note lies over the whole word. "sol mi do" is clear.
2. **In a wide font, the comment runs off the paper.** With only the DejaVu fonts installed, at 1024 by 600, tap "sol mi do" 300 ms apart in a new duet.
   - Right: the whole comment can be read. It's the page's advice to a beginner, and DejaVu Serif is a font that README.md says it's measured in.
   - Seen: its last line, "spot it.", is below the paper, dark on dark, and no scroll brings it back. It spills by 15 px there and at 1080 by 600, and by 5 px at 1024 by 700. At 1024 by 600 the valance also hides the top of the title. Both are fine in Liberation Serif.

### For the owner to decide

README.md gives both of these as rules.

- **Should 6 s be a hard limit?** He keeps one echo however long it is, and that passes 6 s at an ordinary beginner's pace. "sol fa mi re do" gets exactly 6 s at 700 ms a note, 6.5 s at 800 ms and 11.5 s at 1.8 s. "do re mi fa sol" at 1 s gets 7.5 s, about the wait that the ticket complains of. SPEC.md needs a run of the player's steps in every reply, so to fit he'd have to borrow fewer notes, speed up or shorten his ending.
- **Should a reload in the middle of a reply count as giving way?** Tap "sol mi do" 700 ms apart, and reload during his first note. All six of his notes are drawn as heard, and the keys invite you to take up a question that he never played. The ticket asks that what you see is what you hear, after a reload too.

### What I tried

All of it was on the built page, in Chromium. Nothing was judged by ear, on a real phone or in another browser.

- 1,800 random exchanges on a simulated clock, against a separate model of the rules, with all three patiences, interruptions, reloads, replays, encores and finales. Pitches, times, the score's notes, comments, credits, the marks on the keys and the list all agreed.
- Keys, a mouse and touches in real time: two fingers at once, a long touch, sliding off a key, Space and Enter, a key held into the dialog, buttons pressed twice, a dropped demonstration and Start over.
- An older duet that gave way before, at and after the end of the shorter reply.
- Duets of 100, 500 and 2,000 exchanges. The last opens in 3 s and answers, though its first key held the page up for about a second.
- 6,400 layouts of random duets, in two fonts, with and without a scroll bar. Besides the bugs, a very quick note in a long, slow phrase can touch its neighbor or a bracket at 568 by 320. At 320 wide with a scroll bar, "home" once just crossed the paper's edge in DejaVu Serif.
- Four slips in a scratch copy, which left all 167 claims proved: a key that cuts a reply short doesn't record it, a finished reply is recorded as cut short, he's given no pause, and his notes ignore the mood. The committed page has none of them, but only tests guard against them.
