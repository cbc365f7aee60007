// Sending a friend a run to beat.
import browser
import icons { Icon }
import widgets/toasts
import ../rules/challenge { Challenge }
import ./practice

pub view ChallengeButton() {
  best = practice.best else return

  <button class="small" on.click={copy_link(Challenge { track: practice.track, plan: best.plan })}>
    <Icon name={icons.link}/>"Challenge a friend"
  </button>
}

action copy_link(challenge: Challenge) {
  skip if running

  link = "{window.location.origin}{window.location.pathname}?challenge={challenge.code()}"
  if await Clipboard.write(link) {
    toasts.show("Link copied. Whoever opens it races the ghost of your best run.", kind: :success)
  } else {
    toasts.show("This browser wouldn't copy the link. Here it is: {link}", duration: 0s)
  }
}
