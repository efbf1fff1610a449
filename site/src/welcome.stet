// What a visitor sees: what the site is for, beside the form to sign in.
import ./sign_in { SignInForm }

pub view Welcome() {
  <main class="welcome">
    <div class="pitch">
      <Belfry/>
      <h1>"Our Song on the Bells"</h1>
      <p>
        "Have your own tune ring out from the town's tower, for a wedding or any day that matters."
      </p>
      <ol>
        <li>
          <strong>"Type your melody"</strong>
          " as note names. We shift it to fit the tower's bells."
        </li>
        <li><strong>"The player replaces"</strong> " any note that the tower lacks."</li>
        <li><strong>"You listen, compare and approve."</strong> " You have the last word."</li>
      </ol>
    </div>
    <div class="door"><SignInForm/></div>
  </main>
}

// A row of bells on a beam, from the largest to the smallest, with a gap where one is missing.
view Belfry() {
  <svg viewBox="0 0 440 132" aria-hidden="true">
    <rect class="beam" width="440" height="8" rx="4"/>
    for i, (x, size) in [(62, 1.15), (170, 0.92), (258, 0.74), (332, 0.6), (394, 0.48)] key i {
      <g transform="translate({x} 8) scale({size})" class.absent={i == 3}>
        <path d="M-5 0h10v12h-10z"/>
        <path d="M0 12c-18 0-25 10-26 30c-1 22-6 34-20 46v5h92v-5c-14-12-19-24-20-46c-1-20-8-30-26-30z"/>
        <path d="M-9 96a9 9 0 0 0 18 0z"/>
      </g>
    }
  </svg>
}
