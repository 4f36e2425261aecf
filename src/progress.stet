// Tells the teacher what has just become of a laptop.
import io
import printf
import ./names { Name }
import ./schedule { Outcome }

pub fn announce(name: Name, outcome: Outcome) {
  news: Text = match outcome {
    :cleared(_) => "collected and cleared"
    :loaded(_, _) => "ready"
    :still_ready(_) => "still ready"
    :not_kept(why) => "not kept: {why}"
    :lesson_changed(path) => "starting again, since {path} was changed"
    :unreadable_folder(why) => "not loaded: {why}"
    :failed(why) => "failed: {why}"
  }

  io.print_error("{name}: {printf.replace_control_chars(news)}")
}
