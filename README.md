# After You, Maestro

A duet for a beginning improviser. Play a few notes and pause. The Maestro bows, borrows your motif, and walks it down the scale. If you stopped away from the home note he brings it home, and if you came home he asks a new question. He notices when you take up that question or bring back an earlier idea, and he can end the duet with a finale. You both bow lower every time, with consequences for the wig.

It's a web page, written in Stet, that synthesizes its own sound. Stet's pages are experimental, and this one has only been tried in Chromium.

    stet run --watch       # serves the page, with Node 22.15 or later
    stet test
    stet test --scripts    # also listens to it, and needs the Liberation and DejaVu fonts
    stet prove

## Playing

- Click or touch the eight keys, or use the row from **A** to **K**, or **1** to **8**. Both ends are home. The letters are QWERTY's, and keys go by their place, so on AZERTY the one marked A is played by Q.
- **One press is one note.** A touch plays the key that it lands on, wherever it rolls. Only a mouse's left button plays or holds a key, whatever the others do. A click with no press before it, as from a screen reader, is a tap.
- Opening a context menu lets go of every key. No menu opens on a key, so a long touch goes on holding it.
- Leaving lets go of every key too, whether for another window, tab or page. **He still answers the notes from before you left,** as if you had lifted the keys then, and after Back and Forward he does so when you return. If the browser loads the page afresh, he forgets them, as he does on a reload.
- He bows after your pause, but **the phrase is yours until his first note,** 0.7 s later. A key during his bow continues it, and the buttons, the comment and a reload treat it as still being played. So if you choose more patience then, he holds his bow for longer.
- An exchange counts from his first note. His bow already has that exchange's depth, and the score shows the reply that he has in mind, but a bow that comes to nothing leaves no trace.
- Each exchange deepens the bow, but the later ones gain little: the 19th less than a degree, and the 50th a fifth of one.
- On the score, gold notes have your motif's shape and red ones are his own ending. Brackets say what he borrowed and how far he moved it. Their labels keep clear of the notes and of other brackets, so over a narrow bracket, "borrowed" stands on a stem above your highest note. "You" and "Maestro" are below the lowest note that he can play. Hollow notes are still to come, or were when he gave way.
- **Show me how** plays a phrase for you, and a key before his first note drops it and begins your own. **Encore** replays the whole duet, and each exchange can be replayed from the list below it. A replay uses the mood that's chosen now.
- After a replay, the score stays on that exchange so that you can study it. The keys and the ribbon show which question is open.
- The list says "You bring it home" whenever you did, even if he then gave way. A replay plays his whole reply, and its comment still says that he gave way.
- **Mood** changes the scale, and **His patience** sets how long he waits before he bows. These two are remembered. The duet outlasts a reload, and ends when you close its tab.
- In a high-contrast theme, a key that you hold and the chosen mood and patience take the theme's highlight. A key that he plays, and its note on the score, swap light for dark.
- No key moves or changes its size during a duet. For that, a scroll bar that takes up room is there from the start.
- In a window that's wider than it's tall, from 568 by 320 up, the keys, both figures and every note, mark, bracket and label are in sight without scrolling, during a curtain call too. For that, the stage stands beside the score in windows under 490 px high, or under 520 if they're less than 640 wide. The buttons may need a scroll, and so may the comment in a window that's only just taller than that.

## How long he replies

- He echoes a motif three times if it has at most three notes and lasts at most 1.3 s, and otherwise twice. **If that would last more than 6 s, he leaves out echoes,** the last one first, until it fits. That counts from the start of his first note to the end of his last, and exactly 6 s fits.
- **He never leaves out the first echo,** because the brief says that every reply has a run of your steps. So after a very slow phrase, one echo and the ending may still last more than 6 s: five notes 1 s apart get at least 7 s, and the longest reply is 12.5 s.
- He doesn't speed up or borrow less, and the echoes that stay drop as far as they would have. His ending follows at once, and sets out from where the last of them landed.
- A single echo can land on the high ti. The score and the keys end at the high do, so he can't circle home from above, as he does from the low ti. He comes home by “la do”.
- A finale may be longer than 6 s.
- A duet that was saved when his replies were longer gets the shorter ones, and keeps its credits. If he gave way, he still did, and at least his last note is hollow.

## What he remembers

- **His question** is open from its last note until the next exchange, unless he gave way. Meanwhile the three keys that lit as he played it are marked 1st, 2nd and 3rd, and a ribbon above the keys invites you to begin with them. On the low do, the mark takes the house's place. A phrase that opens with those keys, in that order and any rhythm, takes it up. The high do is no stand-in for the low one.
- **A theme** is any shape of three or more notes that he has borrowed in this duet, even if he gave way. Shapes with the same steps are one theme, named for the exchange that first borrowed it. A phrase that opens with those steps, on any keys and in any rhythm, brings it back, and the longest theme that fits wins.
- Taking up the question comes first, and a phrase never earns both. It opens with the first of the notes that he answers, and a demonstration counts like any phrase.
- A repeat within your phrase is still the main motif. If there's none, he borrows the opening that earned the credit, as you just played it.
- A credit comes with his first note, so a bow shows none. The comment ends with it, the score marks and names those notes from below, and the list shows it. He says something delighted for as long as he replies.
- A reload in the middle of his reply counts the reply as finished, so its question is open.
- A duet that was saved before he had a memory gets the replies and credits that it would get now.

## The finale

- **Finale** works whenever Encore does, and brings the stage into view. Like Encore, it makes him give way if he's replying. Whichever of the two is playing becomes Stop, and the other takes over if you press it.
- He picks the three themes that most exchanges borrowed, or all if there are fewer, and a tie goes to the older. With no theme, he takes the shape that he borrowed last.
- They come oldest first, with no gaps. The harp plays each as you played it when he last borrowed it. He answers once, in the same rhythm, lowered by the fewest steps, at least one, that end it on a home note. His very last note lasts 2 s.
- The score shows one pair at a time, with the exchange that the theme is named for and how far it moved.
- Once that last note is over, the curtains close behind the figures for a curtain call. The comment becomes a program note, which counts the exchanges, the questions taken up and the themes brought back. It counts credits, so a theme that you brought back twice counts twice.
- Anything that's played, or a reload, opens the curtains, and the same duet goes on. A key interrupts a finale as it does a replay.
- A finale isn't an exchange, and changes no count, bow, theme, descent or open question. Start over forgets everything.

## Where the brief was silent

- The motif is the shape of two to five notes whose repeats cover the most steps. A tie goes to the longer shape, and then to the one that was played first.
- A repeat may start on any degree, and its rhythm may be loose: two notes are alike until one lasts half as long again as the other. So 200 ms matches 299, but not 300. Each repeat is compared with the first playing, and the length of the shape's last note doesn't count.
- A pair of notes counts if it's played again at once on the same keys, anywhere in the phrase. It also counts if it comes three times, or twice in a phrase of just four notes, on other keys too. Any other pair that comes twice may be chance, and he passes over it.
- If he finds no repeat and you've earned no credit, he borrows all of a short phrase, or the first four notes of a longer one.
- A lone note has no steps, but he still answers it, with that note moved lower.
- Of a very long phrase, he answers the last 24 notes.
- Yielding comes before finishing, so a reply that you interrupt may never get home. A replay plays all of it.

## Its rules

### Proved

These hold for every phrase and any order of presses.

**His reply**

- **He answers what you played:** all the keys that you pressed before his first note, in order, up to the last 24. Each lasts until the next press, within 80 ms to 2 s, and the last is at least as long as any other. (phrase.stet, duet.stet)
- **Every reply opens with an echo,** which is a run of those notes in the same rhythm, moved down by a whole number of degrees. The run has at least two notes if your phrase has. He plays one to three echoes with no gap, and then an ending of two or three notes. (exchange.stet)
- **That run is the main motif,** by the rules above. Each repeat that he reports has the same steps as the first playing and a like rhythm. He skips no later repeat, unless it overlaps the one before. (motif.stet, exchange.stet)
- If the notes that he answers have two to five notes played twice in a row, on the same keys and in a like rhythm, he finds a repeated motif, though it may be another one. (exchange.stet)
- Each echo is lower than the last. They drop 1, 2 and 3 steps in the first exchange, 2, 3 and 4 in the second, and 1, 3 and 5 in the third, and then that order begins again. The ending sets out from the last echo that he plays. (exchange.stet, duet.stet)
- **A reply's notes add up to at most 6 s, unless it's down to one echo,** and then to at most 12.5 s. He leaves out only the last echoes, and never one that would have fitted. (exchange.stet)
- **A phrase that ends away from home gets a reply that ends on it.** One that ends at home gets a question, which rises to some other note. (exchange.stet)
- **A question is fresh.** It ends on another note of the scale than each of the three questions before it, counting any that you cut short. (duet.stet)
- Every phrase has a reply, of at most 13 notes, and none is more than an octave below the keys. (exchange.stet)
- The notes to be bracketed are each playing of the motif, each echo and the ending. That covers the whole reply, and no note twice. (engraving.stet)

**Taking turns**

- **He yields.** Pressing a key makes it your turn, even in a finale or a curtain call, and every press first tells his clarinet to hush. He starts no note during your turn. It lasts while any key is down, and for a full pause and his bow afterward, unless you start over. (duet.stet, app.stet)
- **He answers when you stop.** A finger that lifts lets go of its key. After the pause he bows, and 0.7 s later he replies, unless you've played on or chosen more patience. (duet.stet)
- A reply's notes come in order, and none comes early. Then he falls silent, and only an encore goes on to the next exchange. (duet.stet)
- **The clarinet plays his notes and no others,** each once, with its own degree and length. In a replay or a finale, yours go to the harp. (duet.stet, session.stet, app.stet)
- When you come in, he begs your pardon only if he had begun a reply and had notes of it still to play, and then he always does. (manners.stet)
- **Each answer adds one exchange, at its first note, and deepens the bow.** The first 18 each add at least a degree, and the rest a sliver, up to 10,000. Nothing else adds an exchange or deepens a later bow. (duet.stet, manners.stet)

**What he remembers**

- **You're credited just when you've earned it,** by the rules above, with the right theme and the right exchange's name. (memory.stet, duet.stet)
- The keys to be marked are the three notes of his question, in order, from its last note until the next exchange, unless he gave way. They're the keys that earn the credit, and leaving out an echo doesn't change them. (exchange.stet, memory.stet, duet.stet)
- **A finale is made only of shapes that you played, and ends on home.** It has just the themes, order, rhythms and drops that the rules above give, and no note is more than an octave below the keys. (finale.stet, duet.stet)
- A finale begins unless the duet is empty or it's your turn. Its notes come in order with no gaps, and the curtain call comes only after the last. **It cuts short a reply that's under way,** and otherwise changes nothing that he remembers. (duet.stet)
- **A duet that this version of the page saved comes back the same,** with its phrases, replies and credits, and where he gave way. A replay changes no phrase, reply or credit, and starting over waits for your yes. (duet.stet, app.stet)

**Where the proofs stop**

- They take the presses, the releases, the clock and your settings as given, and they stop short of what's heard, drawn and stored.
- They go by his own record of where he gave way, which decides whether a question is open and so whether you can take it up. That the record is right is only tested.
- Those in session.stet and app.stet rely on Stet's experimental model of a page.

### Only tested

- That his notes come on time by the page's clock. A busy page starts a note late, and the rest follow it.
- That presses, releases, the clock, and the patience and mood that you chose reach those rules, and that only starting over stops the duet during your own phrase.
- That a reply is recorded as cut short when you interrupt it, and not when you hear it out.
- That keys are let go just when a context menu opens, wherever it's asked for, and when you leave in any of five ways, whatever held them.
- That one press is one note, for a touch anywhere between two keys on three screens, for every order of six moves of two mouse buttons, and for a click with no press. The touches are emulated, and no real screen reader has been tried.
- That a page too busy to hear each key at once still gets your rhythm, however you press the keys.
- The exact length of your last note, an ending's tune and pace, and each mood's pitches.
- That the duet is written to the tab's storage and read back, and that older saved duets open.
- What's drawn and said, including where the brackets and a credit's mark go, their words, the marks on the keys, the program note's counts, the curtains, and how the figures bend.
- That Finale brings the stage into view, and that it and Stop hush the clarinet.
- That no key moves or changes its size during a duet, with scroll bars in 137 windows, and without them in fewer.
- That in Chromium's emulated high-contrast themes, dark and light, a lit key, a sounding note and a chosen setting have a contrast of 3 to 1 with the others, and their words 4.5 to 1.
- That 1st, 2nd and 3rd fit on their keys and cover nothing, for each of his questions, in five windows and in a narrow font and a wide one.
- That the keys, the figures and the score are all in sight, with none covering another and each key at least 44 px each way, in 131 wide windows and two fonts, with a credit or a curtain call too.
- **The sound.** Scripts record the real synthesizer in Chromium. Within a tenth of a second of your press, his note is under a tenth of its level, and the hall's echo of it is gone within a second. Both instruments are in tune. Eight keys at once don't clip in any mood, even over his reply or struck again and again. Nobody has yet judged it by ear.
- **That labels keep clear,** at 51 widths from 320 up, in Liberation Serif, Liberation Sans, DejaVu Serif and DejaVu Serif Condensed, and a credit's, a finale's and the longest advice in the first and third of those. That includes "You", "Maestro" and "home", even beside a whole row of the lowest note. The page prefers Iowan Old Style, Palatino and Georgia, which haven't been measured, but a bracket picks its label by how wide the figures are in whichever font it has.

## The code

It's all in site/src, with each file's tests and styles beside it, and the motif's lemmas in site/src/proofs/. The proofs/ at the top holds what the prover saved from its long searches. The layout for a phone on its side is in site/style.css. The scripts that listen to the built page, slow it down, resize it, touch it, leave it and change its font and colors are in test/.

| | |
|-|-|
| The music | scale, phrase, motif, endings, exchange, ideas |
| Remembering | memory, finale |
| Taking turns | duet |
| What to draw and say | engraving, manners, commentary |
| State and sound | session, preferences, sound |
| Views | app, stage, figures, score, keyboard, controls, history |

It uses Stet's look, icons and dialog. It leaves out widgets/shortcuts, which runs a command on a press, because a musical key also needs its release, and goes by its place on the keyboard.
