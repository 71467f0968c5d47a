# After You, Maestro

This web page is a duet for a beginning improviser. You play a few notes on a harp and pause. The Maestro bows, borrows your motif, and walks it down the scale on his clarinet. If you stopped away from the home note, do, he brings it home, and if you came home he asks a new question. You both bow lower every time, with consequences for the wig.

The page is written in Stet, and synthesizes its own sound.

## A first duet

You need Stet, and Node 22.15 or later. Run this, and open http://127.0.0.1:8080.

    stet run --watch

Leave the mood on Sunny. Type these keys evenly, about three a second, and then wait.

    A S D A S D G

The harp plays “do re mi do re mi sol”. He bows, and replies with “ti do re, la ti do, sol la ti, re do”. The comment on the score says:

> **You stopped on sol, so he brings it home.**
> He echoes “do re mi” 1, 2 and 3 steps lower. He heard you play that shape twice.

That was one *exchange*. “Do re mi” was your *motif*, his first three groups were its *echoes*, and “re do” was his *ending*. Now end a phrase on A, and he'll ask you a question.

## The rules

The headings say which rules are proved, for every phrase and any order of presses, and which are only tested.

### The keys (only tested)

- Click or touch the eight keys, or use the row from **A** to **K**, or **1** to **8**. Both ends are home. Keys go by their place on QWERTY, so on AZERTY the one marked A is played by Q.
- **One press is one note.** A touch plays the key that it lands on, wherever it rolls. Only a mouse's left button plays or holds a key, whatever the others do, and a pen counts as a mouse. A click with no press before it, as from a screen reader, is a tap.
- A page that's too busy to hear each key at once still gets your rhythm.
- Opening a context menu lets go of every key. No menu opens on a key, so a long touch goes on holding it.
- Leaving for another window, tab or page lets go of every key too. He still answers the notes from before you left, as if you had lifted the keys then, and after Back and Forward he does so when you return. If the browser loads the page afresh, he forgets them.

### Taking turns (proved)

- **He yields.** Pressing a key makes it your turn, even in a replay, a finale or a curtain call, and first tells his clarinet to hush. So a reply that you interrupt may never get home.
- He starts no note during your turn. It lasts while any key is down, and through a full pause and his bow afterward, unless you start over.
- **He answers when you stop.** Lifting a finger lets go of its key. After the pause he bows, and 0.7 s later he replies. A key during his bow continues your phrase, and if you choose more patience then, he holds his bow for longer.
- **He answers what you played,** which is all the keys that you pressed before his first note, in order, up to the last 24. Each lasts until the next press, within 80 ms to 2 s, and the last is at least as long as any other.
- His notes come in order, and none comes early. Then he falls silent, and only an encore goes on to the next exchange.
- The clarinet plays his notes and no others, each once, with its own degree and length. In a replay or a finale, yours go to the harp.
- He begs your pardon just when you come in on a reply that he has begun and has notes of still to play.
- **Each answer adds one exchange, at its first note, and deepens the bow.** The first 18 each add at least a degree, and the rest a sliver, up to 10,000. His bow before a reply already has that exchange's depth. Nothing else adds an exchange or deepens a later bow, so a bow that comes to nothing leaves no trace.

### Your motif (proved)

- The motif is the shape of two to five notes whose repeats cover the most steps. A tie goes to the longer shape, and then to the one that was played first.
- A repeat may start on any degree, and its rhythm may be loose: two notes are alike until one lasts half as long again as the other. Each repeat is compared with the first playing, and the length of the shape's last note doesn't count. He skips no later repeat, unless it overlaps the one before.
- A pair of notes counts if it's played again at once on the same keys. It also counts on any keys if it comes three times, or twice in a phrase of just four notes. Any other pair may be chance, and he passes over it.
- If you play two to five notes twice in a row, on the same keys and in a like rhythm, he finds a repeated motif, though it may be another one.
- If he finds no repeat, he borrows the opening that earned you a credit, as you just played it. With no credit, he borrows all of a phrase of up to five notes, even a lone one, or the first four notes of a longer phrase.

### His reply (proved)

- **Every phrase gets a reply that opens with an echo,** which is the motif in the same rhythm, moved down by a whole number of degrees. The echoes have no gaps, and an ending of two or three notes sets out at once from where the last of them landed.
- He echoes a motif three times if it has at most three notes and lasts at most 1.3 s, and otherwise twice. The echoes drop 1, 2 and 3 steps in the first exchange, 2, 3 and 4 in the second, and 1, 3 and 5 in the third, and then that order begins again.
- **If his notes would add up to more than 6 s, he leaves out echoes,** the last one first, and never one that would have fitted. He doesn't speed up or borrow less, and the echoes that stay drop as far as they would have.
- **He never leaves out the first echo,** because SPEC.md says that every reply has a run of your steps. So after a very slow phrase, a reply may last up to 12.5 s.
- **A phrase that ends away from home gets a reply that ends on it.** One that ends at home gets a question, which rises to some other note.
- **A question is fresh.** It ends on another note of the scale than each of the three questions before it, counting any that you cut short.
- A reply has at most 13 notes. None is above the high do, or more than an octave below the keys.
- The notes to be bracketed are each playing of the motif, each echo and the ending. That covers the whole reply, and no note twice.

### Questions, themes and credits (proved)

- **His question** is open from its last note until the next exchange, unless he gave way. A phrase that opens with its three keys, in order and in any rhythm, takes it up. The high do is no stand-in for the low one, and leaving out an echo doesn't change the keys.
- **A theme** is any shape of three or more notes that he has borrowed in this duet, even if he gave way. Shapes with the same steps are one theme, named for the exchange that first borrowed it. A phrase that opens with those steps, on any keys and in any rhythm, brings it back, and the longest theme that fits wins.
- **You earn a credit just when you do one of those.** Taking up the question comes first, and a phrase never earns both. A phrase opens with the first of the notes that he answers.

### The finale (proved)

- A finale begins unless the duet is empty or it's your turn.
- He picks the three themes that most exchanges borrowed, or all if there are fewer, and a tie goes to the older. With no theme, he takes the shape that he borrowed last.
- They come oldest first, in order and with no gaps, and may take longer than 6 s. The harp plays each as you played it when he last borrowed it. He answers once, in the same rhythm, lowered by the fewest steps, at least one, that **end it on home.** No note is more than an octave below the keys.
- His very last note lasts 2 s, and the curtain call comes only when it's over.
- A finale cuts short a reply that's under way. It isn't an exchange, and otherwise changes no count, bow, theme, descent or open question.

### Keeping a duet (proved)

- A duet that this version of the page saved comes back the same, with its phrases, replies and credits, and where he gave way.
- A replay changes no phrase, reply or credit, and starting over waits for your yes.

### The buttons and reloads (only tested)

- **Show me how** plays a phrase for you, which counts like any other. A key before his first note drops it and begins your own.
- **Encore** replays the whole duet, and the list below it replays each exchange. A replay uses the mood that's chosen now, and plays his whole reply even if he gave way.
- **Finale** also brings the stage into view. Encore and Finale each hush him if he's replying. Whichever is playing becomes **Stop**, which hushes him too, and the other takes over if you press it.
- Anything that's played, or a reload, opens the curtains after a finale, and the same duet goes on.
- **Mood** changes the scale, and **His patience** sets the pause. The browser remembers both.
- **Start over** forgets the duet, with its themes and its open question. The mood and the patience stay.
- The duet outlasts a reload, and ends when you close its tab. Until his first note, the buttons, the comment and a reload treat your phrase as still being played. A reload in the middle of his reply counts it as finished, so its question is open.

### Older saved duets (only tested)

- An older duet opens with the replies and credits that its phrases would get now.
- If he gave way, he still did, even at a note that his reply no longer has. At least his last note is hollow, and that question isn't open.

### What you see (only tested)

- On the score, gold notes have your motif's shape and red ones are his own ending. Hollow notes are still to come, or were when he gave way. During his bow, the score shows the reply that he has in mind.
- A bracket says what he borrowed or how far he moved it. Labels keep clear of the notes and of other brackets, so over a narrow bracket, "borrowed" stands on a stem above your highest note. "You" and "Maestro" are below the lowest note that he can play.
- While a question is open, the keys that lit as he played it are marked 1st, 2nd and 3rd, and a ribbon invites you to begin with them. On the low do, the mark takes the house's place.
- A credit comes with his first note, so a bow shows none. The comment ends with it, the score marks and names those notes from below, and the list shows it. He says something delighted for as long as he replies.
- The list says "You bring it home" whenever you did, even if he then gave way. The comment says that he gave way, during a replay too.
- After a replay, the score stays on that exchange, while the keys and the ribbon show the question that's open.
- In a finale, the score shows one pair at a time, with the exchange that the theme is named for and how far it moved.
- For the curtain call, the curtains close behind the figures, and the comment becomes a program note. It counts the exchanges, the questions taken up and the themes brought back, so a theme that you brought back twice counts twice.
- The later bows gain little: the 19th less than a degree, and the 50th a fifth of one.
- In a high-contrast theme, a key that you hold and the chosen mood and patience take the theme's highlight. A key that he plays, and its note on the score, swap light for dark. Each has a contrast of 3 to 1 with the others, and its words 4.5 to 1.
- No key moves or changes its size during a duet. For that, a scroll bar that takes up room is there from the start.
- In a window that's wider than it's tall, from 568 by 320 up, the keys, both figures and every note, mark, bracket and label are in sight without scrolling, during a curtain call too. Each key is at least 44 px each way. For that, the stage stands beside the score in windows under 490 px high, or under 520 if they're less than 640 wide. The buttons may need a scroll, and so may the comment in a slightly taller window.

### What you hear (only tested)

- His notes come on time by the page's clock. A busy page starts a note late, and the rest follow it.
- Within a tenth of a second of your press, his note is under a tenth of its level, and the hall's echo of it is gone within a second.
- Both instruments are in tune. Eight keys at once don't clip in any mood, even over his reply or struck again and again.
- From the low ti he circles home from above. A single echo can land on the high ti, and from there he comes home by “la do”.

## How far the checks go

    stet prove
    stet test
    stet test --scripts    # also runs test/, and needs Chromium and the Liberation and DejaVu fonts

The proofs take the presses, the releases, the clock and your settings as given, and stop short of what's heard, drawn and stored. Those about the clarinet, the harp and starting over rely on Stet's experimental model of a page. So these links are only tested:

- The presses, the releases, the clock, the patience and the mood reach the proved rules, and only starting over stops the duet during your own phrase.
- A reply is recorded as cut short when you interrupt it, and not when you hear it out. The proofs go by that record to say whether a question is open.
- Your last note has just the right length, each ending has its tune and pace, and each mood has its pitches.
- The duet is written to the tab's storage and read back.

The scripts use the built page in Chromium, and record its real synthesizer. They try touches between the keys on three screens, two mouse buttons in every order of six moves, and five ways of leaving. They measure the layout in over 130 windows, and the labels at 51 widths from 320 up, in two to four Liberation and DejaVu fonts.

## Limits

- In DejaVu Serif at 1024 by 600, the valance hides the top of the title.
- In a short upright window, such as 375 by 553, the keys and the ribbon cover the end of the comment.
- At 568 by 320, a very quick note in a slow phrase can touch its neighbor.
- The page prefers Iowan Old Style, Palatino and Georgia, which haven't been measured. A bracket picks its label by the width of whichever font it has.
- Stet's pages are experimental, and this one has only been tried in Chromium, with touches, a pen and high-contrast themes emulated. Nobody has tried a real screen reader, or judged the sound by ear.

## The code

The code and its claims are in site/src.

| Job | Files |
|-|-|
| The music | scale, phrase, motif with its lemmas in proofs/, endings, exchange, ideas |
| Remembering | memory, finale |
| Taking turns | presses, playback, duet with its parts in duet/ |
| What to draw and say | engraving, manners, commentary |
| State and sound | session, preferences, sound |
| Views | app, stage, figures, score, keyboard, controls, history |

A view's styles are beside it, and site/style.css has the colors and the page's grid. Most .tests files are named for the file that they test. The ones called breath, brevity, credits, curtain and older_duets each follow one feature through the whole page, and helpers.tests has what tests share. The proofs/ at the top holds what the prover saved from its long searches.

The page uses Stet's look, icons and dialog. It leaves out widgets/shortcuts, which runs a command on a press, because a musical key also needs its release, and goes by its place on the keyboard.
