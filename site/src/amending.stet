// A form that changes a study's rules may be answered with a warning about whom that would hurt.
// It then shows the warning, and sends it back with the next press to say that it's accepted.
import calls { CallError }
import ../../share/warnings { needs_accepting }

// Sends a change. Returns its warning, or "" if it was saved. Any other refusal is passed on.
pub fn warning_from<T>(send: fn() -> T fails CallError) -> Text {
  _ = send() catch error {
    if error.code != needs_accepting { fail error }
    return error.message
  }

  ""
}

pub view SaveFooter(label: Str, warning: Str, children: view()) {
  if not warning.is_empty() { <p class="alert warning" role="alert">{warning}</p> }
  <footer>
    children()
    <button class={if warning.is_empty() { "primary" } else { "danger" }}>
      if warning.is_empty() { {label} } else { "Save anyway" }
    </button>
  </footer>
}
