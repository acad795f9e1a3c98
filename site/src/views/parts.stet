// Small pieces that several screens use.
import icons { Icon }
import ../rules/minutes

pub view Brand() {
  <span class="brand"><Icon name={icons.hourglass}/>"Flexible Hours"</span>
}

// A surplus or a deficit, in its color.
pub view Signed(amount: Int) {
  <span class="signed" class.over={amount > 0} class.under={amount < 0}>
    {minutes.signed(amount)}
  </span>
}

pub view ProblemNote(message: Text?) {
  if message is some(text) { <p class="alert danger" role="alert">{text}</p> }
}
