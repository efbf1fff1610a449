# Notes

## Rules that must always hold

### Who may do what

- Every new account, apart from an admin named in the server's settings, was invited by a player or an admin. Trying to join sends no mail and saves nothing.
- A visitor can sign in, or choose a password by a mailed link, and sees nothing else.
- A family sees the tower's bells, their limit and its own tunes, and can't tell what other tunes there are.
- Only a family commissions a tune. Only that family edits it, approves it, asks for changes or deletes it, and it still can if it's made a player.
- A player sees every tune. Only a player lists the bells, sets their limit, proposes replacements, or marks a tune as played.
- An admin is a player who also gives out roles. Not even an admin can approve for a family.

### The music

- A tune's melody is the one that its family typed, and the bells keep its rhythm. Whatever the shift and replacements, each note is struck once, exactly when it was typed to begin, and nothing is struck in a rest.
- No tune is heard or printed faster than the tempo that its family typed, and slowing one stretches every note and rest alike.
- No tune is saved with a wrong bar. With "Beats in a bar" given, every bar has exactly that many beats, though the first and last may have fewer.
- A shift moves every note by the same amount, and none has fewer missing notes than the one that's chosen. Ties go to the smallest shift, and then to the one that goes up. A missing note counts each time that it's played, however short it is, and a rest never counts. That stays true as the bells change, until the tune is approved.
- Only a missing note is replaced, and only by a bell that the tower has. An approved tune keeps its replacements if the tower later gains their notes.
- "Take back the last" removes just the last note, rest, dash or bar line as the melody is read, with its ending and any spaces and commas that are left at the end. A word that can't be read counts as one, and a long dash as two. All the rest stays as it was typed.

### Approval

- An arrangement is never approved while it uses a missing bell, whatever its day.
- Any edit cancels the approval, whoever makes it. That includes the title, the occasion, the day, the wishes, and a change to just the lengths, rests, bars or tempo. A message isn't an edit, and nor is saving a form with nothing changed.
- A change to the list of bells cancels an approval only if the arrangement needs a bell that's gone. Otherwise it stays just as it was approved, even if the new bells would suit it better. The player can then fit it again, which is an edit.
- A new limit touches only the tunes whose tempo it changes, up or down. For those it's an edit, whatever their day. So it cancels an approval, adds a line to the conversation, and fits the tune to the bells as they are now, which may have changed since it was approved. The limit itself has no say in the shift or the replacements.
- A family approves just the version that it was shown, so an approved tune's sheet has the rhythm and tempo that its family approved.
- A tune's approvals are numbered from 1, counting every one that it has ever had, and two of its sheets with the same number have the same notes, rhythm and tempo. The sheet of an approved or played tune has its latest number, as in "Approval no. 1", on screen and on paper, and any other says "Not approved". Approving a tune that's already approved doesn't count.
- A tune that has been played stays as it was played, with the bells that the tower had when it was marked, and at the tempo that it had then.
- A request for changes stands until a player answers it or its family approves. To answer is to send an arrangement that the bells can play, changed or as it is. So a request outlasts the family's edits, any change of bells or of their limit, and "Save for now". One that has ended never comes back by itself.

## Other rules

### Typing a melody

- Notes run from C0 to B8, and C4 is middle C. A note with no octave stays in that of the note before it, or is in octave 4 if it's the first. Commas are ignored. The app spells black keys as C♯, E♭, F♯, G♯ and B♭, however they were typed.
- A note lasts one beat, unless it ends in `/2` (half a beat), `/3` (a third), `/4` (a quarter), `.` (one and a half) or `/2.` (three quarters). Any other ending is refused.
- `R` or `r` is a rest, which has no note number, leaves the octave alone, and may begin or end a melody. Rests and dashes take the same endings, and a dash adds its length to the note or rest before it, up to 16 beats in all.
- "Beats in a bar" is blank, or 2 to 12. While it's blank, bar lines are ignored. Otherwise the preview and the server name the first wrong bar, and its beats.
- Bars are numbered from 1. Bar lines with no beats between them count as one, and those at either end are ignored. A dash counts in the bar where it's typed.
- "Tempo" is 30 to 360 beats a minute, and starts at 100. Starting from a well-known tune sets it, and the beats in a bar.
- The keyboard's "Add a bar line" adds a `|`, whichever length is chosen. The keyboard adds nothing that would make a melody too long to save.
- A tune can't be given a day that has passed. The server doesn't know the tower's time zone, so a day has passed once it's over everywhere, and has come once it has begun anywhere.

### The limit

- The limit is "Fastest ringing" on the Bells screen, which is saved apart from the bells. It's a whole number of strikes a minute from 120 to 1,440, or blank for none, as it starts.
- The shortest gap, by which the limit slows a tune, is the fewest beats from one strike to the next, counting any rests between them. A note that has no bell yet counts as a strike.
- A slowed tune has that tempo on its screen, on its sheet and in the form's preview, and both melodies are heard at it. Each says so, as in "Tempo 75 beats a minute, slowed from 140 for the bells", while the form's Tempo field keeps what was typed.

### The chart, the sheet and the lists

- A tune's length is all its beats, rests included, at the tempo that it goes at, rounded up to a second. It's shown in minutes and seconds, as 1:05.
- The sheet gives the beats that each note or rest has in each bar. A note that's held over a bar line is struck once, and the next bar shows it as held.
- The chart wraps so that its shortest note is about 14 pixels wide, at a bar line where it can. A note that goes on in the next line is drawn paler there.
- While a tune has its second approval or a later one, and hasn't been played, the player's list marks it, as in "Approved again (no. 2)".

### Deciding

- A melody that fits with no changes doesn't wait for the player, and its family can approve it at once.
- A family can ask for changes, with a message. That takes back its approval, and fits the tune to the bells as they are now. It can still approve without waiting for an answer. While the request stands, the tune counts under the player's "Need you", and shows as needing replacements if a note has no bell, or else as "Changes asked for".
- A played tune's family can still write about it, or delete it.
- The app can't know whether a tune was rung, so new bells or a new limit cancel an approval even after its day, and the tune then can't be marked as played. Before they're saved, a warning links to each approved tune at risk whose day has come, and says to mark it as played first if it was. It names the other tunes at risk apart from those.

### Work that hasn't been sent

- A player's unsent choices stay on the chart, and keep them from approving the tune or marking it as played. The choices outlast a new melody or new bells as saved replacements do. Whatever the player chooses, clears or undoes while their own save is on its way stays too, and until the reply "Undo changes" goes back to what was saved before. Choices are dropped, with a notice, only if another player proposes or they can no longer be sent.
- "Use the nearest bells" and "Use other octaves" take the place of all the choices on the chart.
- A player is asked before leaving bells, a limit or choices that aren't saved.
- A tune's form, new or edited, stays on the family's device until it's saved or canceled. A message in a conversation stays until it's sent, on that tune only, even through signing in again.
- "Ask for changes" may be closed, and opens again with its message, on that tune only. Sending it or pressing Cancel empties it. While it's unsent, the family is asked before leaving the tune's screen, and the button stays, whatever becomes of the tune.

### The conversation and mail

- A tune shows the latest 200 lines of its conversation.
- Once a conversation has 500 lines, its family can't write, edit the tune or ask for changes. It can still approve the tune or delete it, and a player can still do everything.
- A tune's latest message marks it with "Message" in the list of everyone but its writer, until the other side adds a line to that conversation. The tune's family is one side, even if it's been made a player, and everyone else is the other. A line from a change of bells or of the limit never clears the mark, and a request for changes isn't marked as a message.
- A family is mailed a link when a player's step makes its tune ready to approve or cancels its approval, and when a player writes to it. A new limit mails it only for a canceled approval, and neither that nor new bells mail about a tune whose day has passed, though its conversation still records the change. Players and disabled families aren't mailed.
- Deleting someone who hasn't used their invitation ends its link, and their address can be invited again.
