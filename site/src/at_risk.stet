// Warns a player of the approvals that a change to the tower would cancel.
import locale
import ../../src/tower { AtRisk }

pub view Warning(at_risk: List<AtRisk>, reason: Str) {
  live due = at_risk.filter(it => it.can_be_marked_played)
  live later = at_risk.filter(it => not it.can_be_marked_played).map(it => "“{it.title}”")

  <div class="alert warning stack at-risk" role="status">
    if not @due.is_empty() {
      <p>
        "Saving will cancel the approval of these tunes, whose day has come. If they were played, mark them as played first, since that can't be done once the approval is canceled."
      </p>
      <ul>
        for tune in @due { <li><a href="/tunes/{tune.id}">{tune.title}</a></li> }
      </ul>
    }
    if not @later.is_empty() {
      <p>"Saving will cancel the approval of {locale.list(@later)}, since {reason}."</p>
    }
  </div>
}
