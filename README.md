# The Missing Handbell

This is a game for the browser, in which you learn to hear how a melody is built. A handbell choir is one ringer short, and you have that ringer's bell but no music. The choir plays a newly composed tune, whose phrases repeat, climb by one or two steps, or turn upside down. Some of its silences are rests, and some are your note. You have to hear the pattern, and ring where you belong.

## Playing a tune

The page is written in Stet, and synthesizes all of its sound. Serve it from this folder:

    stet run --watch

Turn your sound on, and open <http://127.0.0.1:8080/?level=fair&tune=1>.

1. The page says "Tonight you have the B bell." Press Space to ring it, and the conductor counts in four beats.
2. Listen to the first three phrases, which have eight beats each.
3. For phrase 4, the conductor calls "The same, a step higher." Each A of phrase 3 becomes a B, which nobody else will ring. So press Space on beats 3 and 7, and keep still on the rests.

       beat        1   2   3    4      5   6   7    8
       phrase 3    F   G   A    rest   G   G   A    rest
       phrase 4    G   A   you  rest   A   A   you  rest

4. In the same way, ring beats 3 and 6 of phrase 7, and beats 5 and 7 of phrase 10.
5. After phrase 11 you get three stars, and the words "You rang 6 of your 6 notes, with no stray rings." Below them is the score, with each phrase linked to the one that it came from, and each press marked where it fell.

The gold button rings too, and Escape stops the choir. If you ring a little behind, as on wireless headphones, turn on "Relaxed timing". From the score you can hear any phrase after its source, ring along, drill your mistakes, or copy a link to the tune. "Levels" leads to all six levels, which are open from the start. At first the conductor calls each pattern, and each note leaves a light in the air, but by the last level both are gone.

## The rules: what's proved, and what's only tested

The composing, the judging and the stars are mostly proved, for every tune and every press. What the page draws, how it starts and stops, and the sound itself are only tested. Each rule is given below, under the way that it's checked.

### Nobody else ever rings your pitch

It's proved that:

- The choir never rings your bell or hums its note, even from the score, so the only way to hear a tune whole is to ring it. It rings every other note of the melody, including the one an octave below yours. Your missing note sounds just like a rest.
- When a beat is sent to the speaker, exactly its sounds are sent, timed for that beat. It's held back only if the speaker isn't playing, or is too late for it.
- You never get the highest bell, whose pitch can be heard in the lowest bell's ring.
- No two bells share a name, and no two ringers share a label.

The compiler checks that only the choir's beats and your own bell send sounds to the speaker, and that nothing else uses the browser's audio.

It's only tested that:

- Every beat is sent, or else the choir stops. The right bell sounds just when you press, and the speaker makes the right sounds.
- In words, C to G are "low" or "high", and A and B are plain. Under the ringers, ↓ marks the low bell of a pair and ↑ the high one.

### Every note that you owe can be worked out

Each phrase is checked as the tune is composed, and is left out if it fails. It's proved that:

- The check passes a phrase only if every note that you owe in it follows from a phrase already heard in full, by a pattern already demonstrated in that tune. Each pattern moves a note as its name says, and each phrase does come from the one that it's linked to.
- A phrase that has one of your notes is never "heard in full", even if you rang them all, and no phrase is made from it. So a plain repeat never owes a note.
- You needn't guess. You owe nothing in a phrase's first two beats. After those, take any phrase heard in full and any demonstrated pattern. If together they give the notes and silences played so far, without your bell in the first two beats, they're right about whether the next beat is yours.

It's only tested that:

- The composer always finds a tune, with at least three notes for you.
- The conductor's calls are true. On the two levels without calls, the start screen says exactly which patterns can owe a note, in the same words for every tune of the level.
- You aren't misled by a pattern between two phrases that aren't linked. The proof counts only linked ones as a demonstration.
- A link always gives the same tune. Each level has 99,999 numbered tunes, which are composed when they're opened, and a thousand of them are held to their published title, bell, notes, links and speed. So new music needs a new level, at the end of the list.

### One press can be credited to only one note

It's proved that:

- A press earns a note exactly when that note is owed, not yet earned and within two fifths of a beat, early or late. With relaxed timing that's three fifths, even if another beat is nearer. Of two such notes it earns only the earlier.
- Any other press is one *stray*, which belongs to its nearest beat. But it's free if that beat is before or after the phrases. The score's totals count exactly those notes and strays.
- The same presses, taken in the order of their times, never earn fewer notes, more strays or fewer stars with relaxed timing.

It's only tested that:

- One key, click, tap or screen reader's click makes one press, at the right time, and a stray is marked with the right word.
- Relaxed timing earns as many notes as any way of matching presses to notes would, so someone who's steadily late or early gets each of several in a row.

### A tune has one go for stars

A *go* is one try at a tune, and the *diary* is your browser's list of the tunes that you've played for stars. It's proved that:

- Three stars need every note and no strays. Otherwise, the notes that you rang are divided by those that you owed plus your strays: two thirds earns two stars, and two fifths earns one. Better play never earns fewer, and a level's stars are the best of its tunes'.
- A go is the one for stars just when its tune isn't yet in the diary, and it then puts the tune there. Every other go is practice, which changes nothing in the diary. No go removes a tune, or changes stars that were kept.

It's only tested that:

- A go is recorded at its first note or stray, and again at its finish. So stopping before either costs nothing, but after that an unfinished go earns no stars, even if a reload or a closed tab ended it.
- The diary is saved, read back and seen by other tabs. Before a practice go, the start screen and the stopped screen say so, and offer a new tune of the level.
- Two stars that are kept bring an offer of the next level. Ringing in every silence earns none.
- An entry that can't be read, such as one for an unknown level, counts for nothing, costs no other entry its stars, and stays through later saves. A diary with no readable list of entries is set aside whole, under the key "diary.unread".

### The switch for relaxed timing

It's proved that a go keeps its timing from one press to the next, and that a drill takes its score's timing. That a run was judged with that timing is checked whenever one is counted.

It's only tested that:

- A tune's start screen and stopped screen have the switch, which is off at first. A go takes its timing from the switch as it begins, and a relaxed one's score says "Judged with relaxed timing."
- Your browser remembers the switch for every tune and tab, and a link doesn't carry it. If it can't be saved, it works until you reload, and nothing is said.
- Using it never rings your bell, begins the tune or gives it another go for stars. Space works it while it has the focus, so a click or a tap hands the focus back to the bell.

### The drill

A *run* is one try at a phrase. It has a count-in of four beats, a lead-up, the phrase and two silent beats. The rules for your pitch and your presses hold through the lead-up and the phrase, by the run's own beat. A run is *clean* if it has every owed note and no stray. It's proved that:

- The drill takes just the phrases that had a missed note or a stray, once each and in order.
- A phrase is learned exactly when its last two finished runs were a clean slow one, with beats half as long again as the level's, and then a clean one at full speed.
- Every note that you owe in a run follows from the phrase just before it, which is heard in full. Its pattern was demonstrated in that run, or in one that you've finished in this drill. The choir plays nothing after a run's phrase.

It's only tested that:

- Any score with a mistake offers "Drill my mistakes", even after a practice go. "Back to the score" silences the choir and ends the drill. Nothing of it is saved, and it never changes your score, your stars or your diary.
- Each phrase starts slow. A clean slow run leads to one at full speed, and any other finished run to a slow one. "Skip this phrase" moves on without learning it.
- The lead-up is the phrase's source, and a new theme has none. If the phrase owes a note, the lead-up opens with the phrase that showed its pattern, after that phrase's own source, until this drill has finished a run that owed by that pattern. A phrase that would come twice in a row is played once.
- The choir waits before each run, until you ring, and then plays the one that's next. Ringing begins nothing during the two silent beats, or at the end of the drill.
- On every level a run has lights and no sheet music, and the conductor calls each phrase by its number and origin.
- Between runs you see what's next, which phrases are learned or skipped, and the last finished run's result and sheet music, which stay after a skip or a stop. That music begins with the drilled phrase, and its lead-up comes below, in the order that it was played.
- While the choir plays, Space rings, whatever has the focus. Otherwise it presses a button that has the focus, so a skip hands the focus back to the bell.

### Starting, stopping and keeping time

The page works out how far the sound device's clock is from its own, and each reading gives only a range. It's proved that while those ranges agree, that gap moves by at most 10 ms from one beat to the next. A range that misses what's known by over 40 ms, as after a move to headphones, is followed at once.

It's only tested that:

- On a device that plays steadily, with a buffer of up to 200 ms, the ranges do agree, and the beats are timed by a gap that's close to the true one. So each beat lasts its length to within 10 ms, and presses are judged against the beat that you hear, even after such a move.
- The choir waits until your sound has started. However long the page takes to answer the press that begins, you get the whole count-in, since a long freeze that begins before its first tap is due only starts it over.
- Escape, hiding the tab, losing the sound or any later long freeze stops the choir, in a tune or a run. One Escape is enough on any screen, even while a tip is showing. A freeze counts from when it began, which is taken to be 20 ms after the last frame that was drawn.
- A tune is finished, and its stars are kept, as soon as its last phrase ends. Once its last note is due, on beat 7 of that phrase, any stop finishes it too, and goes straight to the score of the presses so far. Leaving the tune or closing its tab then keeps those stars. After an earlier stop, the score stays hidden, and the tune starts again from the top.
- A run is finished just when its phrase ends. An unfinished one counts for nothing, and is offered again.

### The layout

With text of the usual size, it's tested in up to 37 windows that:

- In any window from 320 by 568, or 568 by 320, up, the bell is wholly in view, and doesn't move from the press that begins a tune or a run until the choir ends. It's below the stage, or beside it in a wide window that's under 512 pixels high.
- Between runs, in any window from 640 by 320 up, the result, what's next and the drilled phrase's whole staff, with its marks and their words, are in view too, however many phrases the drill has.

## Known limits

- Stet's pages are experimental, and this one has been tried only in Chromium.
- A few tunes are slow to compose. About one in a thousand at The Village Fair and Evensong takes a noticeable moment to open, and the worst, Evensong's tune 70680, takes eight seconds on a desktop. Having the composer give up sooner would change those tunes.
- A device that hangs in the middle of a tune, while saying that it's running, isn't noticed.
- On a small phone, the end screen of a drill of many phrases can push the last run's staff below the bell, where it takes scrolling to see.
- If the browser crashes within a few seconds of a tune's end, its stars may be lost, though the tune has still had its one go.
- A first touch that slides on the bell doesn't start the sound. The page stays at "Waiting for your sound…" until another tap, and doesn't say so.
- With large text on a small phone, a tune doesn't fit the window. The bell covers the choir, and can cover some of the conductor's words, until you scroll. At twice the usual size, a page that's 320 pixels wide also overflows sideways.
- On a phone, the notice from "Copy a link" covers the bell for five seconds, even after "This tune again". A tap on the notice doesn't ring.
- A finished score doesn't come back after a reload, though its stars are kept.
- Tabs learn of each other's goes through the browser's storage. If that's full or blocked, the page says so, and only the tab that had the go knows of it, until it's reloaded. Nor is there a lock on it, so if two tabs save within a few milliseconds, one save may be lost.
- An earlier release, in an old tab or after a rollback, still sets a whole diary aside for one unreadable entry. Nothing is read back from "diary.unread".

## Working on it

    stet prove --thorough
    stet test --thorough --scripts
    stet release                      # writes the site to site/dist

In site/src, rules/ has the tunes, the composer, the judging and the drill, with no vars or views. sound/ makes the sound and keeps time, and views/ has the screens. A tune and a run share views/performance.stet and views/conductor.stet, and site/staged.css fits both to the window. The page's tests are at the top of site/src, with a file for each subject, and play their tunes through helpers.tests.

The scripts in test/ play the built page in Chromium, and each begins by saying what it tries. listen.mjs records what Web Audio renders, and works out from the samples which bells were struck. Each has to be within 40 ms of its beat, with none of your pitch unless you rang it. Apart from one check that the choir begins, the scripts' clocks and device are simulated. So they can't tell whether a real device reports its latency truly, or whether the bells sound good. They need node, and `chromium` on the PATH. This runs one alone:

    stet build --dev && SITE=site/tmp/site test/listen.mjs

The page uses Stet's look, icons, shortcuts, tooltips and toasts. It leaves out extra/data_table, since the score is sheet music in a fixed order and not a table, and extra/zoomable, since the score fits itself to the screen. Nothing in it needs a dialog or tabs.
