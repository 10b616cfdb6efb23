// The warning that changes are waiting for room in the browser's storage.
import widgets/toasts
import ./saves

// It has no markup of its own, since the warning is a toast.
pub view SaveWarning() {
  // A toast that has a button goes away when its task is stopped.
  task warn {
    run while saves.is_waiting
    restart on saves.reminders

    _ = await toasts.show_with_button(
      "Your changes couldn't be saved on this device.",
      "Dismiss",
      kind: :warning,
      duration: 0s,
    )
  }
}
