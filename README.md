# The Missing Handbell

A handbell choir is one ringer short, and you have that ringer's bell but no music. The choir plays a newly composed tune, whose phrases repeat, climb by one or two steps, or turn upside down. Some of its silences are rests, and some are your note. Hear the pattern, and ring where you belong. Afterward you get the score, with each phrase linked to the one that it came from, and each press marked.

Turn your sound on. Ring with Space or the gold button, and stop the choir with Escape. There are six levels. At first the conductor calls each pattern, and each note leaves a light in the air, but by the last level both are gone. If you ring a little behind, as on wireless headphones, turn on "Relaxed timing". From the score you can hear any phrase after its source, ring along, drill the phrases that you got wrong, or copy a link to the tune. Your stars are kept in your browser. The page synthesizes all of its sound.

It's written in Stet, whose pages are experimental. It has been tried only in Chromium.

    stet run --watch                  # serves the page
    stet prove --thorough
    stet test --thorough --scripts
    stet release                      # writes the site to site/dist

## The rules, and what's proved

A *go* is one try at a tune, and a *stray* is a press that earns no note. The *diary* is your browser's list of the tunes that you've played for stars. A *run* is one try at a phrase in a drill.

Nothing is proved about what the page draws, or about starting and stopping the choir. So it's only tested that the bell stays put, that a slow start costs nothing, and that a go that has reached its last note gets its score. The layout is tested in 35 windows.

**Nobody else ever rings your pitch.**

- Proved: The choir never rings your bell or hums its note. It rings every other note of the melody, and your missing note sounds just like a rest. When a beat is sent to the speaker, exactly its sounds are sent, timed for that beat. A beat is held back only if the speaker isn't playing, or is too late for it. You never get the highest bell, whose pitch can be heard in the lowest bell's ring.
- Checked by the compiler: Only the choir's beats and your own bell send sounds to the speaker, and nothing else uses the browser's audio.
- Only tested: That every beat is sent, or else the choir stops. That your bell sounds just when you press, and is the right bell. All that the speaker does, including the sounds themselves and knowing how soon they'll be heard.

**Every note you owe follows from a phrase already heard in full and a pattern already demonstrated.** Each phrase is checked as the tune is composed, and is left out if it fails.

- Proved: That check accepts only fair phrases, so the rule holds for every tune. Each pattern moves a note as its name says, and each phrase does come from the one that it's linked to.
- Proved: You needn't guess. You owe nothing in a phrase's first two beats. After those, take any phrase heard in full and any demonstrated pattern. If together they give the notes and silences played so far, without your bell in the first two beats, they're right about whether the next beat is yours.
- Only tested: That the composer always finds a tune, with at least three notes for you. That the conductor's calls and the start screen's list of patterns are true. That you aren't misled by a pattern that you notice between two phrases that aren't linked, since the proof counts only linked ones as a demonstration.

**One press can be credited to only one note.**

- Proved: A press earns at most one note, and no note is earned twice. It earns a note exactly when that note is owed, not yet earned and within two fifths of a beat. With relaxed timing that's three fifths, and of two such notes it earns the earlier. Every other press during the phrases is one stray, which belongs to its nearest beat. The score's totals count exactly those notes and strays.
- Only tested: The word that a stray is marked with. That one key, click, tap or screen reader's click makes one press, at the right time. That you hear each beat at the moment that your press is judged against.

**A tune has one go for stars.**

- Proved: Notes and strays earn the stars given under "Other rules", and better play never earns fewer. A level's stars are the best of its tunes'. A go is the one for stars just when its tune isn't yet in the diary, and it then puts the tune there. Practice changes nothing in the diary, and no go removes a tune from it or changes stars that were kept.
- Only tested: That the page records a go at its first note or stray, and again at its finish. That the diary is saved and read back, even with a damaged entry, and that other tabs see it. "Known limits" says when a save can be lost. That ringing in every silence earns no star.

**Relaxed timing never costs a star.**

- Proved: The same presses, taken in the order of their times, never earn fewer notes, more strays or fewer stars than with the switch off. A go keeps its timing from one press to the next, and a drill takes its score's timing.
- Checked on every run: A drill counts a run only if it was judged with that timing.
- Only tested: That a go takes its timing from the switch as it begins, that the score says so, and all that the switch itself does. That relaxed timing earns as many notes as any way of matching presses to notes would.

**The drill.** Its runs are played and judged by the same code as a tune, so what's said above of your pitch and your presses holds for them too.

- Proved: The drill takes just the phrases that had a missed note or a stray, once each and in order. A phrase is learned exactly when its last two finished runs were a clean slow one and then a clean one at full speed. Every note that you owe in a run follows from the phrase just before it, which is heard in full. Its pattern was demonstrated in that run, or in one that you've finished in this drill. The choir plays nothing after a run's phrase.
- Only tested: Just which phrases lead up to each, and that a clean slow run is followed by one at full speed. That the page plays the run that's next, and counts it just when its phrase ends. That a drill never changes your score, your stars or your diary.

**The beat is even.** The page has to work out how far the sound device's clock is from its own, and each reading gives only a range.

- Proved: While those ranges agree, that gap moves by at most 10 ms from one beat to the next. A range that misses what's known by over 40 ms, as after a move to headphones, is followed at once.
- Only tested: That a steady device's ranges do agree, and that the beats are timed by that gap. That it comes close to the true one.

**No two bells share a name.** That's proved, of both the names and the ringers' labels. It's only tested that they're the right ones.

**A link always gives the same tune.** This is only tested. A thousand tunes of each level are held to the title, bell, notes, links and speed that they were published with.

### Listening to it

test/listen.mjs plays the built page in Chromium, records what Web Audio renders, and works out from the samples which bells were struck and when. Each has to be within 40 ms of its beat, with none of your pitch unless you rang it. It tries slow headphones, a device that's slow to start or is taken away, short freezes and a drill's slow run, and checks that a stopped choir falls silent. Apart from one check that the choir begins, its clocks and its device are simulated. So it can't tell whether a real device reports its latency truly, or whether the bells sound good. Its longest recordings are in test/listen_through.mjs.

The other scripts use the same simulation. steady_beat.mjs tries large buffers and a move to headphones, slow_start.mjs tries stalls before the count-in, freeze.mjs tries freezes around the last note, and scrollbar.mjs checks that a scrollbar doesn't move the bell. They all need node, and `chromium` on the PATH. To run one alone:

    stet build --dev && SITE=site/tmp/site test/listen.mjs

## Other rules

- A phrase that has one of your notes is never "heard in full", even if you rang them all, and no phrase is made from it. So a plain repeat never owes a note, and its silences are all real rests.
- The choir leaves out your pitch after the score is out, too. The only way to hear a tune whole is to ring it.
- The bell an octave below yours isn't your pitch, so someone else may ring it. Wherever words name a bell or a note, C to G are "low" or "high", and A and B are plain. Under the ringers, ↓ marks the low bell of a pair and ↑ the high one.
- Only a tune's own demonstrations count, and not an earlier level's. So on the two levels without calls, the start screen says exactly which patterns can owe a note. It says the same for every tune of the level.
- A press that earns no note is a stray. Presses before and after the tune are free.
- Three stars need every note and no strays. Otherwise, divide the notes that you rang by those that you owed plus your strays: two thirds earns two stars, and two fifths earns one. Ringing in every silence earns none.
- A tune has one go for stars: the first that has a counted press (a note or a stray) or is finished. If that go is left unfinished, even by a reload or a closed tab, the tune earns none. Stopping before any counted press costs nothing.
- Every other go, in any tab, is practice. The start screen and the stopped screen say so beforehand, and offer a new tune of the level.
- Stars that were kept are never lost or lowered by another go or another entry. Two of them bring an offer of the next level, though every level is open from the start.
- A diary entry that can't be read, such as one for an unknown level, counts for nothing. It stays in the diary through later saves, and the other entries count as usual. A diary with no readable list of entries is set aside whole, under the key "diary.unread".
- In any window from 320 by 568, or 568 by 320, up, with text of the usual size, the bell is wholly in view, and doesn't move from the press that begins a tune or a run until the choir ends. It's below the stage, or beside it in a wide window that's under 512 pixels high.
- On a device that plays steadily, with a buffer of up to 200 ms, each beat lasts its length to within 10 ms. Presses are judged against the beat that you hear, and that follows the sound to headphones in the middle of a tune.
- The choir waits until your sound has started. However long the page takes to answer the press that begins, you get the whole count-in. A long freeze that begins before the first beat only starts it over.
- Escape, hiding the tab, losing the sound or any later long freeze stops the choir. Before its last note is due, the tune then starts again from the top, and its score stays hidden. One Escape is enough on any screen, even while a tip is showing.
- A tune is finished, and its stars are kept, as soon as its last phrase ends. From the moment that its last note is due, on beat 7 of that phrase, whatever stops the choir finishes it too, and goes straight to the score of the presses so far. Leaving the tune or closing its tab then keeps those stars. A freeze counts from when it began, which is taken to be 20 ms after the last frame that was drawn.
- Each level has 99,999 numbered tunes, which are composed when they're opened. So the composer and the levels' plans have to keep giving the same tunes, and new music needs a new level, at the end of the list.

## Relaxed timing

- A tune's start screen and stopped screen have a switch, "Relaxed timing", which is off at first. With it off, a press may be out by two fifths of a beat. With it on, a press may be out by three fifths, early or late, even if it's then nearer to another beat.
- A press earns only one note. If it's within reach of two that aren't yet rung, it earns the earlier, which leaves the later one for the next press. So someone who's steadily late, or steadily early, gets both.
- A press that earns nothing is a stray with either timing, and is marked by its nearest beat. Every press is drawn where it fell.
- The same presses never earn fewer stars with relaxed timing. Stars are earned and kept as usual, and the switch never gives a tune another go for stars.
- A go keeps the timing that it began with, and so do its score and that score's drill. Such a score says "Judged with relaxed timing."
- Your browser remembers the switch, for every tune and tab. If it can't, the switch works until you reload, and nothing is said. A link doesn't carry it.
- Using the switch never rings your bell or begins the tune. Space works it while it has the focus, so a click or a tap hands the focus back to the bell.

## The drill

- A score with a missed note or a stray offers "Drill my mistakes", even after a practice go. The drill takes each phrase that had one, once, in the tune's order. A stray belongs to the phrase of its nearest beat.
- A run is a count-in of four beats, a lead-up, the phrase and two silent beats. The lead-up is the phrase's source, and a new theme has none. If the phrase owes a note, the lead-up opens with the phrase that showed its pattern, after that phrase's own source, until this drill has finished a run that owed by that pattern. A phrase that would come twice in a row is played once.
- On every level a run has lights and no sheet music, and the conductor calls each phrase by its number and origin.
- Presses are judged as in a tune, through the lead-up and the phrase, by the score's timing and the run's own beat. So a press is free if its nearest beat is in the count-in or is a silent one. A run is finished when its phrase ends, and is clean if it has every owed note and no stray.
- Each phrase starts slow, with beats half as long again as the level's. A clean slow run leads to one at full speed, and if that's clean too, the phrase is learned. After any other finished run, the next is slow.
- The choir waits before each run, until you ring. Ringing begins nothing during the two silent beats, or at the end of the drill. Between runs you see what's next, which phrases are learned or skipped, and the last finished run's result and sheet music, which stay after a skip or a stop. "Skip this phrase" moves on without learning it.
- A run's sheet music begins with the phrase that was drilled, so that it's in view without scrolling. Its lead-up comes below, in the order that it was played.
- Between runs, in any window from 640 by 320 up, the result, what's next, the bell and that phrase's whole staff, with its marks and their words, are all in view, however many phrases the drill has.
- Whatever stops the choir in a tune stops a run. An unfinished run counts for nothing, and is offered again.
- While the choir plays, Space rings, whatever has the focus. Otherwise it presses a button that has the focus, so a skip hands the focus back to the bell.
- "Back to the score" silences the choir and ends the drill. Nothing of a drill is saved, and it never changes your score, your stars or your diary.

## Known limits

- A few tunes are slow to compose. About one in a thousand at The Village Fair and Evensong takes a noticeable moment to open, and the worst, Evensong's tune 70680, takes eight seconds on a desktop. Having the composer give up sooner would change those tunes.
- A device that hangs in the middle of a tune, while saying that it's running, isn't noticed.
- On a small phone, the end screen of a drill of many phrases can push the last run's staff below the bell, where it takes scrolling to see.
- If the browser crashes within a few seconds of a tune's end, its stars may be lost, though the tune has still had its one go.
- A first touch that slides on the bell doesn't start the sound. The page stays at "Waiting for your sound…" until another tap, and doesn't say so.
- With large text on a small phone, a tune doesn't fit the window. The bell covers the choir, and can cover some of the conductor's words, until you scroll. At twice the usual size, a page that's 320 pixels wide also overflows sideways.
- On a phone, the notice from "Copy a link" covers the bell for five seconds, even after "This tune again". A tap on the notice doesn't ring.
- A finished score doesn't come back after a reload, though its stars are kept.
- Tabs learn of each other's goes through the browser's storage. If that's full or blocked, the page says so, and only the tab that had the go knows of it, until it's reloaded. Nor is there a lock on it, so if two tabs save within a few milliseconds, one save may be lost.
- An earlier release, in an old tab or after a rollback, still sets a whole diary aside for one unreadable entry. Nothing is read back from "diary.unread".

## The code

In site/src, rules/ has the tunes, the composer, the judging and the drill, with no vars or views. sound/ makes the sound and keeps time, and views/ has the screens.

The page uses Stet's look, icons, shortcuts, tooltips and toasts. It leaves out extra/data_table, since the score is sheet music in a fixed order and not a table, and extra/zoomable, since the score fits itself to the screen. Nothing in it needs a dialog or tabs.
