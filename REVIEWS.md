# Reviews

## 2027-01-08, at 95864c7

One small bug, in the drill's layout. I found none in the three rules of SPEC.md, the judging or the stars.

### Bug

**On a small phone held sideways, the drilled phrase isn't in view between runs.**

- Input: On a touch screen of 640 by 320 pixels, which is the ticket's phone on its side, play The Village Fair, tune 1, and ring every note but beat 6 of phrase 7. Choose "Drill my mistakes". In the first run, ring beats 3 and 4 of phrase 7, and let it finish.
- Right answer: Phrase 7's staff and its marks are in view without scrolling. The ticket asks for that, though its case 8 names only two other sizes. README.md promises it, and excepts only the end screen of a drill of many phrases.
- What it did: It says "1 missed note and 1 stray", but both marks and the stray's word are below the window, at 321 to 338 pixels down. Begin the next run and press Escape, and the window's edge cuts through the notes too. At 667 by 331 the marks are cut off as well. With 11 phrases to drill, 70 of the staff's 83 pixels are hidden after a stop at 640 by 320. The same run fits at 640 by 360, 740 by 360 and 320 by 640.

### For the owner to decide

README.md names the first five as limits. I tried each, and it's as described.

- **A sound device that hangs can cost a tune its stars.** I froze the device in phrase 1, while it still said that it was running. The tune ran on in silence, showed its score, and used up its one go with no stars.
- **Two tabs that save at the same moment lose one save.** With first presses sent to two windows together, one diary entry was lost in 18 tries of 18. At 5 ms apart it was 4 of 6, and at 20 ms none. One person is unlikely to manage it.
- **A diary that's cut short loses all its stars,** even those of whole entries before the cut. It's kept under "diary.unread", which nothing reads.
- **Evensong's tune 70680 takes seven seconds to open.** No other tune takes a third as long to compose.
- **The end screen of a long drill hides the last staff on a small phone.** With 11 phrases, about half of it is under the bell at 320 by 568, and all of it is below the window at 640 by 320.
- **A perfect go can be lost in its last rest.** Every phrase ends with a rest, so a tune sounds over a beat before it is. Escape or a freeze of 900 ms in that beat gives no score and no stars, and the tune is then only practice.
- **The notice from "Copy a link" covers the bell on a phone.** At 320 by 640, copy a link and choose "This tune again". For five seconds, a tap on the middle of the bell does nothing.

### What I tried

- All 599,994 tunes, against a listener that I wrote separately. Each has true links and 3 to 13 owed notes, none of which needs a guess. Ringing in every silence earns no star in any of them.
- The built page in Chromium, with real key, mouse and touch events, mostly on a simulated clock. That covered the ticket's cases 1 and 3 and the drill of case 4, and three tunes of each level with every press at the very edge of its timing. One tune was played in real time on Chromium's own audio.
- Clicking and tapping the switch's label, a held Space, the focus on nothing, 450 presses in a tune, going back in the history, and odd addresses.
- Overlapping goes in two windows, storage that's full, blocked or full only for a while, damaged diaries, and a diary of 20,000 entries.
- The drill at 20 window sizes, after a run, after a stop and at its end.

I didn't try Safari, Firefox, a real phone, a screen reader or real loudspeakers.
