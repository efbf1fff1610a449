# Notes

## Open questions about the spec

None.

## Rules that must always hold

Who may do what:

- Every new account, apart from an admin named in the server's settings, was invited by a player or an admin. Trying to join sends no mail and saves nothing. Those who once joined by themselves keep their accounts and tunes.
- A visitor can sign in, or choose a password by a mailed link, and sees nothing else.
- A family sees the tower's bells, their limit and its own tunes, and can't tell what other tunes there are.
- Only a family commissions a tune. Only that family edits it, approves it, asks for changes or deletes it.
- A player sees every tune. Only a player lists the bells, sets their limit, proposes replacements, or marks a tune as played.
- An admin is a player who also gives out roles. Not even an admin can approve for a family.

The music:

- A tune's melody is the one that its family typed.
- The bells keep the family's rhythm. Whatever the shift and replacements, each note is struck once, exactly when it was typed to begin, and nothing is struck in a rest.
- No tune is heard or printed faster than the tempo that its family typed.
- Slowing a tune stretches every note and rest alike.
- No tune is saved with a wrong bar. With "Beats in a bar" given, every bar has exactly that many beats, though the first and last may have fewer.
- "Take back the last" never removes more than one note, rest, dash or bar line.
- A shift moves every note by the same amount.
- No shift, up or down, has fewer missing notes than the one that's chosen, and ties go to the smallest shift. That stays true as the bells change, until the tune is approved.
- A missing note counts each time that it's played, however short it is, and a rest never counts. If the same shift up and down is equally good, up wins.
- Only a missing note is replaced, and only by a bell that the tower has. An approved tune keeps its replacements if the tower later gains their notes.

Approval:

- An arrangement is never approved while it uses a missing bell, whatever its day.
- Any edit cancels the approval, whoever makes it. That includes the title, the occasion, the day and the wishes, and a change to just the lengths, rests, bars or tempo, which counts as a new title does. A message isn't an edit, and nor is saving a form with nothing changed.
- A change of bells cancels an approval only if the arrangement needs a bell that's gone. Otherwise it stays just as it was approved, even if the new bells would suit it better. The player can then fit it again, which is an edit.
- A new limit that changes an approved tune's tempo, up or down, cancels the approval, whatever its day. Any other leaves it approved. A new limit isn't a change of bells, which is a change to their list.
- A family approves just the version that it was shown, so an approved tune's sheet has the rhythm and tempo that its family approved.
- Two sheets of one tune with the same approval number have the same notes, rhythm and tempo.
- A tune that has been played stays as it was played, with the bells that the tower had when it was marked, and at the tempo that it had then, whatever the limit becomes.
- A request for changes stands until a player answers it or its family approves. To answer is to send an arrangement that the bells can play, changed or as it is. So a request outlasts the family's edits, any change of bells or of their limit, and "Save for now". One that has ended never comes back by itself.

## Other rules

- Notes run from C0 to B8, and C4 is middle C. A note with no octave stays in that of the note before it, or is in octave 4 if it's the first. Commas are ignored.
- A note lasts one beat, unless it ends in `/2` (half a beat), `/3` (a third), `/4` (a quarter), `.` (one and a half) or `/2.` (three quarters). Any other ending is refused.
- `R` or `r` is a rest, which has no note number and leaves the octave alone. Rests and dashes take the same endings, and a dash adds its length to the note or rest before it, up to 16 beats in all.
- "Beats in a bar" is blank, or 2 to 12. While it's blank, bar lines are ignored. Otherwise the preview and the server name the first wrong bar, and its beats.
- Bars are numbered from 1. Bar lines with no beats between them count as one, and those at either end are ignored. A dash counts in the bar where it's typed.
- "Tempo" is 30 to 360 beats a minute, and starts at 100. Tunes from before there was a tempo have 200, and no bars.
- The limit is "Fastest ringing" on the Bells screen, which is saved apart from the bells. It's a whole number of strikes a minute from 120 to 1,440, or blank for none, as it starts.
- A tune's shortest gap is the fewest beats from one strike to the next, counting any rests between them. A note that has no bell yet counts as a strike. A tune of one note has no gap, and is never slowed.
- Until it's played, a tune goes at its family's tempo, or at the limit times its shortest gap, rounded down, whichever is lower. That's the tempo on its screen, on its sheet and in the form's preview, and both melodies are heard at it. The form's Tempo field keeps what was typed.
- The limit makes no difference to the shift or the replacements. But as after any edit, a tune whose approval it cancels is fitted to the bells as they are now, which may have changed since it was approved.
- A slowed tune says so wherever its tempo is shown, as in "Tempo 75 beats a minute, slowed from 140 for the bells".
- A new limit adds a line to the conversation of each tune whose tempo it changes, and leaves the others alone.
- A tune's length is all its beats, rests included, at the tempo that it goes at, rounded up to a second. It's shown in minutes and seconds, as 1:05.
- The sheet gives the beats that each note or rest has in each bar. A note that's held over a bar line is struck once, and the next bar shows it as held.
- The chart wraps so that its shortest note is about 14 pixels wide, at a bar line where it can. A note that goes on in the next line is drawn paler there.
- Starting from a well-known tune also sets the beats in a bar and the tempo.
- The keyboard's "Add a bar line" adds a `|`, whichever length is chosen.
- "Take back the last" removes the last note, rest, dash or bar line as the melody is read, with its ending, and any spaces and commas that are left at the end. A word that can't be read counts as one. A long dash is read as two, so it leaves a plain one. All the rest stays as it was typed.
- The app spells black keys as C♯, E♭, F♯, G♯ and B♭, however they were typed.
- A melody has 1 to 300 notes and up to 300 rests, which may begin or end it, in up to 6,000 characters. A family has up to 20 tunes.
- A tune can't be given a day that has passed. The server doesn't know the tower's time zone, so a day has passed once it's over everywhere, and has come once it has begun anywhere.
- A melody that fits with no changes doesn't wait for the player, and its family can approve it at once.
- When a melody or the bells change, a replacement is kept if the shift is the same, the same note is still in that place and still missing, and the replacing bell is still there.
- A tune's approvals are numbered from 1, counting those from before they had numbers. Approving a tune that's already approved doesn't count.
- The sheet of an approved or played tune has its latest number, as in "Approval no. 1", on screen and on paper. Any other says "Not approved".
- From the second approval on, the player's list marks an approved tune, as in "Approved again (no. 2)". The mark goes once it's played, or while it isn't approved.
- A player can mark an approved tune as played from its day on. Its family can still write about it, or delete it.
- The app can't know whether a tune was rung, so new bells cancel an approval even after its day, and the tune then can't be marked as played. Before they're saved, the warning links to each approved tune at risk whose day has come, and says to mark it as played first if it was. It names the other tunes at risk apart from those. A new limit has the same warning.
- While a player's chart has choices that they haven't sent, they can't approve the tune or mark it as played. The choices outlast a new melody or new bells as saved replacements do. They're dropped, with a notice, if another player proposes or they can no longer be sent.
- Whatever a player chooses, changes or clears while their own save or send is on its way stays, as not sent yet, with no notice. That includes "Undo changes", which until the reply goes back to what was saved before.
- A player is asked before leaving bells, a limit or choices that aren't saved. A tune's form, new or edited, stays on the family's device until it's saved or canceled.
- A family can ask for changes, with a message. That takes back its approval, and fits the tune to the bells as they are now. It can still approve without waiting for an answer.
- "Ask for changes" may be closed, and opens again with its message, on that tune only. Sending it or pressing Cancel empties it. While it's unsent, the family is asked before leaving the tune's screen, and the button stays, whatever becomes of the tune.
- While a request stands, the tune counts under the player's "Need you". It shows as needing replacements while a note has no bell, and otherwise as "Changes asked for".
- A tune shows the latest 200 lines of its conversation. Nobody can edit or remove a line, but deleting the tune deletes them all.
- Once a conversation has 500 lines, its family can't write, edit the tune or ask for changes. It can still approve the tune or delete it, and a player can still do everything.
- A family is mailed a link when a player's step makes its tune ready to approve or cancels its approval, and when a player writes to it. Players aren't mailed.
- A change of bells or of their limit sends no mail about a tune whose day has passed. Its conversation still records the change. A new limit mails a family only if it cancels its approval.
- A tune's latest message marks it with "Message" in the list of everyone but its writer, until the other side adds a line to that conversation. The tune's family is one side, even if it's been made a player, and everyone else is the other.
- A line from a change of bells or of the limit never clears that mark. A request for changes isn't marked as a message.
- A family that's made a player keeps its say over the tunes that it had commissioned.
