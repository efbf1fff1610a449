# Reviews

## 2027-01-09, at cc5a2b0

Three small bugs were found, all on the page, and each loses work that hasn't been sent. None was found in the shift, the tempo, approval or who sees what.

### What was tried

- **The built server:** odd notation and dates, 500 random tunes against a separate model of the shift, tempo and length, a visitor and another family, invitations above one's rank, stale edits, 40 commissions from 8 callers at once, a restart and a `kill -9`.
- **Size:** new bells or a new limit took about two seconds on 4,000 tunes of 246 notes and 1,968 bars. That didn't reach the ceiling that README.md gives for larger tunes.
- **The page, in Chromium:** the keyboard, odd limits, a double press of Send, drafts after a reload, approving after the limit has changed, saving before the warning has loaded, a slow network, a phone's width, the largest melodies, printing to PDF, and when the browser is told to sound each bell. Nobody listened.

### Bugs

The bells are C4 D4 E4 F4 G4.

1. **"Take back the last" can erase the whole melody.**
   - Input: on "Commission a tune", type `C4,D4,E4,F4,G4`, which the preview reads as five notes. Open "Pick it out on a keyboard", and press "Take back the last" once.
   - Right answer: only G4 goes. NOTES.md says that commas are ignored, so this is the same melody as `C4 D4 E4 F4 G4`.
   - What it did: Melody became empty, and neither Ctrl+Z nor a reload brought it back. Notes pasted with no-break spaces between them all go too. `C4 D4|E4` becomes `C4`, and `C4 D4 E4---` becomes `C4 D4`.
2. **A click beside "Ask for changes" throws its message away.**
   - Input: as a family, press "Ask for changes" on a tune that's ready, and type a message. Click the page behind the dialog, as one might to look at the chart. Then press "Ask for changes" again.
   - Right answer: the message is still there, or the family was asked first. README.md says that work which hasn't been sent isn't lost without a word, and Cancel wasn't pressed.
   - What it did: the dialog closed with no question or notice, and opened again empty. Escape does the same.
3. **A player's own save drops the choices that they make while it's on its way.**
   - Input: as a player, with a second of network delay, open `C4 C#4 D4 E4 G4 F#4 C4 E4 F4 G4`. Choose D4 for note 2 and press "Save for now". Before the reply comes, choose G4 for note 6.
   - Right answer: G4 stays, as an unsent choice. NOTES.md drops choices only if another player proposes or they can no longer be sent.
   - What it did: note 6 went back to "Choose a bell", with "The tune or the bells have just changed, so please choose again", though nobody else had done anything.

### For the owner to decide

Each of these was seen, and all but the last two are as NOTES.md says.

1. **A new limit can change a shift and erase replacements, though the ticket says that it makes no difference to them.** At a limit of 200, approve the ticket's case 5 with D4 for note 3. Add the bells E♭4, G♯4 and A4, which leaves it approved. Set the limit to 250: it moves up 2 semitones and loses its replacement. Going back to 200 restores neither, and the warning gives only the tempo as its reason.
2. **A new limit can keep a tune that was rung from being recorded.** Approve `C4/4 D` for yesterday, at a limit of 200, and set 204. Its tempo goes from 50 to 51, which cancels the approval, and going back to 200 doesn't restore it. The player is warned first, but then can't mark it as played until its family approves again, and by NOTES.md the family isn't mailed. This bears on the open question there.
3. **A new limit can hide an unread message.** A family writes about a slowed tune, and the player changes the limit before opening it. "Message" goes from the player's list, and players aren't mailed.
4. **Taking a bell away erases replacements that use it, even if it's put straight back.** With C♯4 replaced by D4 in a tune that isn't approved, save the bells without D4, and then with it. The replacement is gone. The warning covers only approvals.
5. **A tune can be marked as played the day before, and that's final.** One for March 2 was accepted at 10:00 UTC on March 1, which is 5 a.m. in New York.
6. **At 500 lines of conversation, a family can't correct its day or ask for changes,** so it can take back an approval only by deleting the tune.
7. **A family can take the player's name.** Its lines in its own conversations then show that name, the earlier ones too.
8. **Choosing a bell with the arrow keys gives a note's repeats the first bell that's passed.** With three C♯4s to replace, press Down twice on the first one's list. It gets D4, and the other two get C4.

### A gap in the checks

In a scratch copy, "Fit it again" was made to drop every replacement, and `stet prove` and `stet test` both still passed. The program itself keeps those that stand.

## 2027-01-09, second review, at f1e910d

No new bug was found. The code hasn't changed since the review above, so its three bugs are still open. This one looked where that one didn't.

### What was tried

- **Accounts:** odd addresses, inviting twice, a player inviting an invited admin again, links after a withdrawal, a disabling or a new password, two admins demoting each other at once, and `ADMIN_EMAIL` set to a demoted admin or a family. In Chromium, a session was ended, demoted and disabled with a tune open.
- **Mail, through a relay on the loopback address:** a full mailbox and an unknown one among good ones, and a `kill -9` while the relay was down. The good mail wasn't held up or lost, and a deferred one came five minutes later.
- **Saved data:** 100 tunes at every stage, in odd notation, were saved by the build of 8aeef53 and opened by this one, with the old page's drafts. All were kept. Each data file was cut in half, and the server either lost nothing or refused to start. A second server on the same folder was refused.
- **The chart and the sheet:** 120 random melodies with rests, held notes, bars and replacements were read back from Chromium, at widths from 320 to 2,400 pixels. All matched a separate model.
- **Drafts:** two families on one device, two tabs, an edit from elsewhere, leaving or typing during a save, and a tune that's deleted or played while someone is typing.
- **The rest of the page:** two players editing the bells, a tune changing under a dialog or while it's heard, Back from one tune to another, a screen left open overnight, the lists' search and pages, the farthest time zones, printing from dark mode, and saving odd text unchanged, which kept its approval. Nobody listened, and no other browser or backup was tried.

### For the owner to decide

Each of these was seen, and none breaks a rule in SPEC.md or NOTES.md. The bells are C4 D4 E4 F4 G4.

1. **A family can change or delete an approved tune on its day, and nothing alerts the player.** Approve `C4 D4 E4` for today. As the family, change it to `G4 F4 E4` and approve again. The player's list is just as it was, and players aren't mailed. Only the tune's own screen shows the change, and a printout has no version or time of approval, so a player who printed it earlier would ring the old melody. If the family deletes it, it leaves the list with no trace.
2. **Nobody can clear a tune that its family has abandoned.** A disabled family's tune that needs replacements, and whose day was yesterday, comes first in the player's list and counts under "Need you". Not even an admin can delete it.
3. **"Use the nearest bells" overwrites choices that were made by hand.** Open `C4 C#4 D4 E4 G4 F#4 C4 E4 F4 G4`, choose E4 for note 2, and press that button to fill in the rest. Note 2 becomes C4 with no question, and "Undo changes" goes back to what's saved, not to E4.
4. **An invitation doesn't say what it's for.** Its subject is "You're invited", its sender has no name, and its text is a link, a deadline and "If you didn't expect this email, ignore it." It names neither the site nor the player, and it's a family's only way in.
5. **A printout has only the page of "Notes that change" that's showing.** With 48 replacements it lists 25, above "1–25 of 48". The chart and the sheet have them all.
