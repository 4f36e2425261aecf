// The teacher may overwrite a lesson while a laptop is being worked on, and the job may then fail.
// That isn't the laptop's fault, so it starts again and uses up no retry.
import file_details
import io
import ./collect
import ./laptop
import ./schedule { Outcome }
import ./store

// Does a job of a try that began at `since`. If the job fails over a lesson that has changed since
// then, this returns `lesson_changed` instead. Any other failure is passed on.
pub fn excuse<E>(
  classroom: io.Folder,
  since: MonotonicTime,
  job: fn() -> Outcome fails store.Mismatch | collect.Problem | io.Error | E,
) -> Outcome {
  job() catch e {
    path: Text = match e {
      // The laptop's copy no longer matches the lesson, as it's inspected or about to be erased.
      store.Mismatch(mismatch) => mismatch.path
      // The lesson changed as the collection was comparing the laptop's copy with it.
      collect.Problem(problem) => problem.path
      // It changed as it was being read for any other reason.
      io.Error(error) => path_in_lessons(classroom, error) else fail e
      else => fail e
    }

    if not is_changed_lesson(classroom, path, since) { fail e }
    :lesson_changed(path)
  }
}

// An error has a file's whole path. This returns it as lessons/…, if it's among the classroom's.
fn path_in_lessons(classroom: io.Folder, error: io.Error) -> Text? {
  below = try error.path.strip_prefix(classroom.name_of(laptop.lessons))
  "{laptop.lessons}{below}"
}

fn is_changed_lesson(classroom: io.Folder, path: Str, since: MonotonicTime) -> Bool {
  if not path.starts_with("{laptop.lessons}/") { return false }
  details = (file_details.metadata_in(classroom, path) catch _ { none }) else return false

  // A file's time is by the wall clock, and a try's by the monotonic one, so only their ages can be
  // compared. The change came during the try if it's the younger of the two.
  age_of_change = Clock.now() - details.changed.moment()
  age_of_try = Clock.monotonic() - since

  // A disk with the wrong time can date a change in the future, which mustn't excuse every try.
  0s <= age_of_change < age_of_try
}
