// How the player is told of a refusal: by the button that they pressed, or else in a toast.
import widgets/toasts
import ./refusals { Refusal }
import ./wording

// A form's latest refusal, which `RefusalAlert` draws.
pub helper form_alert() {
  pub var refusal: Refusal? = none
  pub var count = 0

  pub fn show(refusal: Refusal) {
    @refusal = refusal
    @count += 1
  }

  pub fn clear() { @refusal = none }
}

// A screen reader says an alert only when it appears or changes. The key makes a new one for each
// refusal, so that a second press is answered even if the words are the same.
pub view RefusalAlert(alert: form_alert, ...p) {
  if alert.refusal is some(refusal) {
    <p ... role="alert" key={alert.count}>{wording.refusal(refusal)}</p>
  }
}

// In a tab that's opened in the background, this stays until it's dismissed.
pub fn toast(refusal: Refusal) {
  duration = if Window.is_visible() { 10s } else { 0s }
  toasts.show(wording.refusal(refusal), kind: :error, duration: duration)
}
