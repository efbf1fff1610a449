// A family's first screen, with a card for each of its tunes.
import icons { Icon }
import locale
import ../../src/tunes { Summary }
import ./stages { MessageBadge, StageBadge }

pub view FamilyHome(listed: List<Summary>) {
  <header>
    <hgroup>
      <h1>"Your tunes"</h1>
      <p>"Only you and the tower's players can see these."</p>
    </hgroup>
    <a class="button primary" href="/commission"><Icon name={icons.plus}/>"Commission a tune"</a>
  </header>
  if listed.is_empty() {
    <div class="empty">
      <Icon name={icons.music}/>
      <h2>"No tunes yet"</h2>
      <p>
        "Type your song as note names, and we'll fit it to the bells. You have the last word on any note that has to change."
      </p>
    </div>
  }
  <ul class="tunes">
    for tune in listed { <TuneCard tune={tune}/> }
  </ul>
}

view TuneCard(tune: Summary) {
  <li>
    <a class="card" href="/tunes/{tune.id}" aria-label={tune.title}>
      <Outline opening={tune.opening}/>
      <h2>{tune.title}</h2>
      <p class="muted">
        if not tune.occasion.is_blank() { "{tune.occasion} · " }
        {locale.date(tune.day)}
      </p>
      <div class="row">
        <StageBadge stage={tune.stage} is_own={true}/>
        if tune.has_new_message { <MessageBadge/> }
      </div>
    </a>
  </li>
}

// The shape of a melody's opening, by which to know it.
view Outline(opening: List<Int>) {
  live highest = opening.max() else 0
  live span = max(1, @highest - (opening.min() else 0))

  <svg viewBox="0 0 300 64" aria-hidden="true">
    for i, note in opening key i {
      <circle cx={8 + i * 15} cy={8 + (@highest - note) * 48 / @span} r="5"/>
    }
  </svg>
}
