// A tune's history, with the messages between its family and the player.
import avatar { Avatar }
import drafts
import editing { Draft }
import widgets/relative_time { RelativeTime }
import ../../src/entry { Message, Step }
import ../../src/history { ShownEntry }

pub view Conversation(id: Text, entries: List<ShownEntry>) {
  var draft = Draft<Message>.blank()

  <section class="stack conversation">
    <h2>"Conversation"</h2>
    <form
      edits={edit @draft}
      key={id}
      on.submit={
        await Server.history.write(id, form)
        form.reset()
      }
    >
      <div>
        <textarea
          aria-label="Message"
          placeholder="Write a message"
          rows="2"
          value={edit @draft}
          required
        ></textarea>
      </div>
      <drafts.Autosave name="message"/>
      <button>"Send"</button>
    </form>
    <ol>
      for line in entries { <Line line={line}/> }
    </ol>
  </section>
}

view Line(line: ShownEntry) {
  <li>
    <Avatar name={line.author}/>
    <div>
      <p class="what">
        <strong>{line.author}</strong>
        " {in_words(line.step)}"
        if line.canceled_approval { ", which canceled the approval" }
      </p>
      <small class="muted"><RelativeTime at={line.at} is_past={true}/></small>
      if line.step is :wrote(message) | :asked_for_changes(message) {
        <blockquote class="as-typed">{message}</blockquote>
      }
    </div>
  </li>
}

table in_words(step: Step) -> Str {
  :commissioned         => "commissioned the tune"
  :revised              => "edited the tune"
  :proposed             => "proposed replacements"
  :approved             => "approved the arrangement"
  :asked_for_changes(_) => "asked for changes"
  :fitted_again         => "fitted the tune again"
  :changed_bells        => "changed the tower's bells"
  :changed_limit        => "changed the fastest ringing, and with it the tempo"
  :played               => "marked the tune as played"
  :wrote(_)             => "wrote"
}
