// The small marks that say why a task is left out, or what's amiss with a claim.
import icons { Icon }
import ./leftovers { Reason }

pub view Flag(reason: Reason) {
  match reason {
    :too_large(_) => <span class="flag danger"><Icon name={icons.flag}/>"too large"</span>
    :no_skills => <span class="flag warning"><Icon name={icons.user_search}/>"needs a skill"</span>
    :no_room => <span class="flag muted"><Icon name={icons.hourglass}/>"no room"</span>
    :held_up => <span class="flag muted"><Icon name={icons.circle_pause}/>"held up"</span>
    :nobody_here => <span class="flag muted"><Icon name={icons.hourglass}/>"waiting"</span>
  }
}

// A claim may go beyond its owner's skills, and this says so wherever it shows.
pub view SkillWarning(message: Str) {
  <span class="flag warning lacking"><Icon name={icons.triangle_alert}/>{message}</span>
}

// A claim may also wait for work that its owner doesn't have.
pub view WaitWarning(message: Str) {
  <span class="flag warning held-up"><Icon name={icons.circle_pause}/>{message}</span>
}
