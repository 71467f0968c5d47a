# After You, Maestro

A duet for a beginning improviser. Play a few notes and pause. The Maestro bows, borrows your motif, and walks it down the scale. If you stopped away from the home note he brings it home, and if you came home he asks a new question. You both bow lower every time, with consequences for the wig.

It's a web page, written in Stet, that synthesizes its own sound. Stet's pages are experimental, and this one has only been tried in Chromium.

    stet run --watch    # serves the page, with Node 22.15 or later
    stet test
    stet prove

## Playing

- Click or touch the eight keys, or use the row from **A** to **K**, or **1** to **8**. Both ends are home.
- On the score, gold notes have your motif's shape and red ones are his own ending. Brackets say what he borrowed and how far he moved it. Their labels keep clear of the notes and of other brackets, so over a narrow bracket, "borrowed" stands on a stem above your highest note. Hollow notes haven't been played.
- **Show me how** plays a phrase for you. **Encore** replays the whole duet, and each exchange can be replayed from the list below it.
- **Mood** changes the scale, and **His patience** sets how long a pause ends your phrase. These two are remembered. The duet lasts until you reload.

## Where the brief was silent

- The motif is the shape of two to five notes whose repeats cover the most steps. A tie goes to the longer shape, and then to the one that was played first.
- A repeat may start on any degree, and its rhythm may be loose: two notes are alike until one lasts half as long again as the other. So 200 ms matches 299, but not 300. Each repeat is compared with the first playing, and the length of the shape's last note doesn't count.
- A pair of notes counts if it's played again at once on the same keys, anywhere in the phrase. It also counts if it comes three times, or twice in a phrase of just four notes. Any other pair that comes twice may be chance, and he passes over it.
- If he finds no repeat, he borrows all of a short phrase, or the first four notes of a longer one.
- A lone note has no steps, but he still answers it, with that note moved lower.
- Of a very long phrase, he answers the last 24 notes.
- Yielding comes before finishing, so a reply that you interrupt may never get home. A replay plays all of it.

## Its rules

These are proved, for every phrase and any order of presses:

- **Every reply opens with a run of your own notes,** in the same rhythm, moved down by a whole number of degrees. It then comes again, lower still. The run has at least two notes if your phrase has. (exchange.stet)
- **A phrase that ends away from home gets a reply that ends on it,** and one that ends at home gets a reply that doesn't. (exchange.stet)
- Every phrase has a reply, of at most 13 notes, and none is more than an octave below the keys. (exchange.stet)
- **He yields.** Pressing a key makes it your turn, and it stays yours while any key is down and for a full pause afterward, unless you start over. He starts no note during your turn (duet.stet), and every press first tells his clarinet to hush (app.stet, which relies on Stet's experimental model of a page).
- When he's next asked after that pause, he begins a reply, and its notes come in the order he wrote them. (duet.stet)
- **If the notes that he answers have two to five notes played twice in a row,** on the same keys and in a like rhythm, he finds a repeated motif. It may be another shape than that one. (exchange.stet)
- Whatever is reported as a repeat of the motif has the same steps. (motif.stet)
- Each of his four questions ends on a rise, and on a different note from the one before it in his list. (endings.stet)
- The angle of the bow grows with each of the first 10,000 exchanges. (manners.stet)

These are only tested: that presses, releases and the clock reach those rules; that your notes and rhythm are recorded as you played them; which shape is picked as the main motif; that he goes through his questions in turn; the pitches and lengths that are sent to the synthesizer; and what's drawn and said, including the brackets and the bows. That labels keep clear is measured at four widths from 320 to 1366, in just the font that the tests' browser has.

No test listens to the synthesizer. Its pitches, its level and its hush were measured once in Chromium, and nobody has yet judged it by ear.

## The code

It's all in site/src, with each file's tests and styles beside it.

| | |
|-|-|
| The music | scale, phrase, motif, endings, exchange, ideas |
| Taking turns | duet |
| What to draw and say | engraving, manners, commentary |
| State and sound | session, preferences, sound |
| Views | app, stage, figures, score, keyboard, controls, history |

It uses Stet's look, icons and dialog. It leaves out widgets/shortcuts, which runs a command on a press, because a musical key also needs its release, and goes by its place on the keyboard.
