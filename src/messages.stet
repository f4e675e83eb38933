// What's said on standard error, so that standard output has only the report.
import io
import tasks

const steps_between_messages = 50

pub fn say(message: Str) { io.print_error("break-it: {message}") }

// `step` counts from 0.
pub fn show_progress(activity: Str, step: Int, total: Size) {
  if step % steps_between_messages == 0 and not tasks.is_canceled() {
    say("{activity} {step + 1} of {total}")
  }
}
