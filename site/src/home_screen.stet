// The first screen, which lists the tunes.
import locale
import ../../src/tunes
import ./layout { Shell }

view HomeScreen() at "/" in Shell {
  live listed = await Server.tunes.list()

  <h1>"Tunes"</h1>
  if @listed.is_empty() { <p class="empty">"No tunes yet"</p> }
  <ul class="list">
    for tune in @listed key tune.version.id {
      <li>{tune.details.title} <small>{locale.date(tune.details.day)}</small></li>
    }
  </ul>
}
