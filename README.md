# The Missing Handbell

A handbell choir is one ringer short, and you have that ringer's bell but no music. The choir plays a newly composed tune, whose phrases repeat, climb by one or two steps, or turn upside down. Some of its silences are rests, and some are your note. Hear the pattern, and ring where you belong. Afterward you get the score, with each phrase linked to the one that it came from, and each press marked.

Turn your sound on. Ring with Space or the gold button, and stop the choir with Escape. There are six levels. At first the conductor calls each pattern, and each note leaves a light in the air, but by the last level both are gone. From the score you can hear any phrase after its source, ring along, or copy a link to the tune. Your stars are kept in your browser. The page synthesizes all of its sound.

It's written in Stet, whose pages are experimental. It has been tried only in Chromium.

    stet run --watch                  # serves the page
    stet prove --thorough
    stet test --thorough --scripts
    stet release                      # writes the site to site/dist

## Open questions about the brief

- **Does a phrase that you helped to ring count as "heard in full"?** Here it doesn't, since you may have missed. Only a phrase that has none of your notes counts. So a plain repeat never owes a note, and its silences are all real rests.
- **Does "nobody else ever rings your pitch" hold once the score is out?** Here it does. The only way to hear a tune whole is to ring it.

## The rules, and what's proved

**Nobody else ever rings your pitch.** It's proved that on no beat does the choir ring your bell or hum its note, that it rings every other note of the melody, and that the beat of a missing note has just the same sounds as a rest. The compiler checks that the speaker is given sounds only by the choir's beats and by the function that rings your bell. It's only tested that this function is called just when you press, and with the right bell.

**Every note you owe follows from a phrase already heard in full and a pattern already demonstrated.** The composer proposes phrases, and a tune checks each one as it's added. It's proved that it accepts exactly the fair ones, so the rule holds for every tune. It's also proved that you needn't guess: you owe nothing in a phrase's first two beats, and after those, any heard phrase and demonstrated pattern that fit so far are right about whether the next beat is yours. The proofs take what each pattern does to a note as given, and that's only tested. So is the composer's always finding a tune, with at least three notes for you. In those tests a separately written listener, who has no score, has to find exactly the owed notes.

**One press can be credited to only one note.** It's proved that a press earns at most one note, that it earns one exactly when that note is owed, not yet earned and within two fifths of a beat, and that no note is earned twice. It's only tested that one key, click or tap makes one press, at the right time.

What the page draws is only tested, and so are the synthesized waveforms. The tests run the Web Audio code, but don't listen to what comes out of it.

## Other rules

- A press that earns no note is a stray. Presses before and after the tune are free.
- Three stars need every note and no strays. Otherwise, divide the notes that you rang by those that you owed plus your strays: two thirds earns two stars, and two fifths earns one. Ringing in every silence earns none.
- Stars are kept only the first time that you finish a tune. Two of them bring an offer of the next level, though every level is open from the start.
- Escape, hiding the tab or a long freeze stops the choir. The tune then starts again from the top, and its score stays hidden.
- Each level has 99,999 numbered tunes, which are composed when they're opened. A change to the composer changes the tune that an old link gives.

## The code

In site/src, rules/ has the tunes, the composer and the judging, with no vars or views. sound/ makes the sound and keeps time, and views/ has the screens.

The page uses Stet's look, icons, shortcuts, tooltips and toasts. It leaves out extra/data_table, since the score is sheet music in a fixed order and not a table, and extra/zoomable, since the score fits itself to the screen. Nothing in it needs a dialog or tabs.
