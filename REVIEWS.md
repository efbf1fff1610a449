# Reviews

## 2027-01-09, at cc5a2b0

Three small bugs were found, all on the page, and each loses work that hasn't been sent. None was found in the shift, the tempo, approval or who sees what.

### What was tried

- **The built server:** odd notation and dates, 500 random tunes against a separate model of the shift, tempo and length, a visitor and another family, invitations above one's rank, stale edits, 40 commissions from 8 callers at once, a restart and a `kill -9`.
- **Size:** new bells or a new limit took about two seconds on 4,000 tunes of 246 notes and 1,968 bars. That didn't reach the ceiling that README.md gives for larger tunes.
- **The page, in Chromium:** the keyboard, odd limits, a double press of Send, drafts after a reload, approving after the limit has changed, saving before the warning has loaded, a slow network, a phone's width, the largest melodies, printing to PDF, and when the browser is told to sound each bell. Nobody listened.

### Bugs

The bells are C4 D4 E4 F4 G4.

1. **"Take back the last" can erase the whole melody.**
   - Input: on "Commission a tune", type `C4,D4,E4,F4,G4`, which the preview reads as five notes. Open "Pick it out on a keyboard", and press "Take back the last" once.
   - Right answer: only G4 goes. NOTES.md says that commas are ignored, so this is the same melody as `C4 D4 E4 F4 G4`.
   - What it did: Melody became empty, and neither Ctrl+Z nor a reload brought it back. Notes pasted with no-break spaces between them all go too. `C4 D4|E4` becomes `C4`, and `C4 D4 E4---` becomes `C4 D4`.
2. **A click beside "Ask for changes" throws its message away.**
   - Input: as a family, press "Ask for changes" on a tune that's ready, and type a message. Click the page behind the dialog, as one might to look at the chart. Then press "Ask for changes" again.
   - Right answer: the message is still there, or the family was asked first. README.md says that work which hasn't been sent isn't lost without a word, and Cancel wasn't pressed.
   - What it did: the dialog closed with no question or notice, and opened again empty. Escape does the same.
3. **A player's own save drops the choices that they make while it's on its way.**
   - Input: as a player, with a second of network delay, open `C4 C#4 D4 E4 G4 F#4 C4 E4 F4 G4`. Choose D4 for note 2 and press "Save for now". Before the reply comes, choose G4 for note 6.
   - Right answer: G4 stays, as an unsent choice. NOTES.md drops choices only if another player proposes or they can no longer be sent.
   - What it did: note 6 went back to "Choose a bell", with "The tune or the bells have just changed, so please choose again", though nobody else had done anything.

### For the owner to decide

Each of these was seen, and all but the last two are as NOTES.md says.

1. **A new limit can change a shift and erase replacements, though the ticket says that it makes no difference to them.** At a limit of 200, approve the ticket's case 5 with D4 for note 3. Add the bells E♭4, G♯4 and A4, which leaves it approved. Set the limit to 250: it moves up 2 semitones and loses its replacement. Going back to 200 restores neither, and the warning gives only the tempo as its reason.
2. **A new limit can keep a tune that was rung from being recorded.** Approve `C4/4 D` for yesterday, at a limit of 200, and set 204. Its tempo goes from 50 to 51, which cancels the approval, and going back to 200 doesn't restore it. The player is warned first, but then can't mark it as played until its family approves again, and by NOTES.md the family isn't mailed. This bears on the open question there.
3. **A new limit can hide an unread message.** A family writes about a slowed tune, and the player changes the limit before opening it. "Message" goes from the player's list, and players aren't mailed.
4. **Taking a bell away erases replacements that use it, even if it's put straight back.** With C♯4 replaced by D4 in a tune that isn't approved, save the bells without D4, and then with it. The replacement is gone. The warning covers only approvals.
5. **A tune can be marked as played the day before, and that's final.** One for March 2 was accepted at 10:00 UTC on March 1, which is 5 a.m. in New York.
6. **At 500 lines of conversation, a family can't correct its day or ask for changes,** so it can take back an approval only by deleting the tune.
7. **A family can take the player's name.** Its lines in its own conversations then show that name, the earlier ones too.
8. **Choosing a bell with the arrow keys gives a note's repeats the first bell that's passed.** With three C♯4s to replace, press Down twice on the first one's list. It gets D4, and the other two get C4.

### A gap in the checks

In a scratch copy, "Fit it again" was made to drop every replacement, and `stet prove` and `stet test` both still passed. The program itself keeps those that stand.
