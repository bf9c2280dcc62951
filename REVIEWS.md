# Reviews

## 2027-01-08, at 95864c7

One small bug, in the drill's layout. I found none in the three rules of SPEC.md, the judging or the stars.

### Bug

**On a small phone held sideways, the drilled phrase isn't in view between runs.**

- Input: On a touch screen of 640 by 320 pixels, which is the ticket's phone on its side, play The Village Fair, tune 1, and ring every note but beat 6 of phrase 7. Choose "Drill my mistakes". In the first run, ring beats 3 and 4 of phrase 7, and let it finish.
- Right answer: Phrase 7's staff and its marks are in view without scrolling. The ticket asks for that, though its case 8 names only two other sizes. README.md promises it, and excepts only the end screen of a drill of many phrases.
- What it did: It says "1 missed note and 1 stray", but both marks and the stray's word are below the window, at 321 to 338 pixels down. Begin the next run and press Escape, and the window's edge cuts through the notes too. At 667 by 331 the marks are cut off as well. With 11 phrases to drill, 70 of the staff's 83 pixels are hidden after a stop at 640 by 320. The same run fits at 640 by 360, 740 by 360 and 320 by 640.

### For the owner to decide

README.md names the first five as limits. I tried each, and it's as described.

- **A sound device that hangs can cost a tune its stars.** I froze the device in phrase 1, while it still said that it was running. The tune ran on in silence, showed its score, and used up its one go with no stars.
- **Two tabs that save at the same moment lose one save.** With first presses sent to two windows together, one diary entry was lost in 18 tries of 18. At 5 ms apart it was 4 of 6, and at 20 ms none. One person is unlikely to manage it.
- **A diary that's cut short loses all its stars,** even those of whole entries before the cut. It's kept under "diary.unread", which nothing reads.
- **Evensong's tune 70680 takes seven seconds to open.** No other tune takes a third as long to compose.
- **The end screen of a long drill hides the last staff on a small phone.** With 11 phrases, about half of it is under the bell at 320 by 568, and all of it is below the window at 640 by 320.
- **A perfect go can be lost in its last rest.** Every phrase ends with a rest, so a tune sounds over a beat before it is. Escape or a freeze of 900 ms in that beat gives no score and no stars, and the tune is then only practice.
- **The notice from "Copy a link" covers the bell on a phone.** At 320 by 640, copy a link and choose "This tune again". For five seconds, a tap on the middle of the bell does nothing.

### What I tried

- All 599,994 tunes, against a listener that I wrote separately. Each has true links and 3 to 13 owed notes, none of which needs a guess. Ringing in every silence earns no star in any of them.
- The built page in Chromium, with real key, mouse and touch events, mostly on a simulated clock. That covered the ticket's cases 1 and 3 and the drill of case 4, and three tunes of each level with every press at the very edge of its timing. One tune was played in real time on Chromium's own audio.
- Clicking and tapping the switch's label, a held Space, the focus on nothing, 450 presses in a tune, going back in the history, and odd addresses.
- Overlapping goes in two windows, storage that's full, blocked or full only for a while, damaged diaries, and a diary of 20,000 entries.
- The drill at 20 window sizes, after a run, after a stop and at its end.

I didn't try Safari, Firefox, a real phone, a screen reader or real loudspeakers.

## 2027-01-08, a second review, at c260a62

Two bugs, both at the press that begins a tune. I found none in the three rules of SPEC.md, the judging or the drill's rules. The code is as the first review saw it, so its bug and its list still stand.

### Bugs

**1. In a short laptop window, the bell jumps from under the pointer as the tune begins.**

- Input: In a window whose page is 1280 by 550 pixels, about what a 1920 by 1080 laptop leaves at 150%, open The Village Fair, tune 1. Click the middle of "Ring to begin". Without moving the mouse, click on time for all six notes.
- Right answer: Six notes and three stars, as the same clicks earn at 1280 by 800. A player who's listening has no reason to aim again, and layout.tests itself says that "the bell doesn't move as the tune begins".
- What it did: The bell dropped 52 pixels, partly out of the window, and none of the six clicks rang. It said "You rang 0 of your 6 notes, with no stray rings.", and the tune's one go for stars was used up. At widths of 1280 to 1920, the bell's middle is left bare at heights from 512 to about 570. At 512 it drops 90 pixels, and only 10 of its 64 stay in view. It stays put at 605 and above. On a touch screen of 1024 by 530, the first tap also leaves the page at "Waiting for your sound…" until the bell is tapped again.

**2. On a slow or busy computer, the first Space often stops the choir before it has begun.**

- Input: Open The Village Fair, tune 1, with Chromium's processor slowed six times, on the real clock and Chromium's own audio. Wait a second, and press Space once.
- Right answer: The count-in, and then the tune. README.md says "The choir waits until your sound has started." It lets a long freeze stop the choir, but here the only freeze is the page's own answer to that press, before any beat is due.
- What it did: In 8 tries of 15, the page froze for about a second and then said "The choir has stopped." With no slowing, but three browsers starting at once on four cores, it was 7 of 18. A second Space began the tune, and the stop itself doesn't use up the go for stars. I never saw it with a click or a tap.

### For the owner to decide

README.md names none of these.

- **The choir limps on a sound device with a large buffer.** I had Chromium give the page larger buffers than it asks for. Up to 46 ms, every beat of the fair tune lasted 540 ms. At 81 ms, 31 beats of 91 were uneven, from about 477 to 595 ms, and at 171 ms they ran from about 464 to 692. I had no real device to show how common such buffers are.
- **A crash just after a tune loses its stars, but not the record of its go.** I killed the browser a second after a three-star score. In both tries, the tune came back with no stars, and as practice only. After ten seconds the stars were safe.
- **A first touch that slides doesn't start the sound.** If the finger moves 25 pixels on the bell, the page stays at "Waiting for your sound…". Another tap starts it, but nothing says so.
- **With large text on a small phone, the conductor's calls are above the window during a tune.** That's so at 375 by 553 with the browser's font at 24 pixels. At 32 pixels, a page that's 320 wide also overflows sideways by 60.

### What I tried

All of it was on the site that `stet release` writes, in Chromium, with real key, mouse and touch events.

- 114 random tunes from all six levels, with sloppy presses and either timing, and then their drills: 644 finished runs, 100 stops and 179 skips. A model that I wrote separately agreed on every total, star, lead-up, bell sent in a run and result. That was on a simulated clock.
- About 30 whole goes in real time, a processor slowed up to 20 times, and sample rates from 8,000 to 192,000.
- The start of a tune at over 80 window sizes, and at 11 of them with four sizes of text. High-contrast and light color schemes.
- A drill that's scrolled between runs, and the score's own scrolling while it plays.
- Double clicks on the buttons that change the screen, Space held on other buttons, and Escape and Space in one frame.
- A tab that's frozen or in the back-forward cache while another plays, and storage that's cleared from another tab.

I didn't try Safari, Firefox, a real phone, a screen reader or real loudspeakers either.
