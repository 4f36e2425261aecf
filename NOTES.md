# Notes

## Rules that must always hold
1. A student's work is erased only after a stored copy matches it byte for byte. However a turnaround
   is split or interrupted, no work is lost.
2. No laptop is marked ready while it holds another student's files or unapproved lessons.
3. When two versions of an assignment have diverged, both are kept, and the handout says so unless the
   run crashed. Stored work is never overwritten.
4. No student is given two laptops, and no laptop is given to two students, in one run or across the
   runs of a turnaround.
5. An unreliable laptop gets a limited number of retries, and doesn't hold up the rest. One that's slow
   to clear doesn't stop idle connections from loading the others.
6. No more laptops are worked on at once than the dock has connections.
7. The handout names everyone whose work is still uncollected. A kept laptop is trusted to hold none.
8. The handout gives out a laptop only if it passed its inspection for that student in this turnaround,
   and never an earlier class's. For `resume`, the bytes that it was really given also have to be still
   theirs or approved.
9. A student's work is stored under that student and no other.
10. What was erased from a cleared laptop doesn't come back after a power cut.
11. Once `retire` has reported a laptop retired, it's given to no student until it's enrolled again,
    even after a crash or a power cut.

## Other rules that a user would notice

### Names
- A name has at most 240 bytes, doesn't start with a dot, and has none of `/ \ : * ? " < > |`.
- A roster is refused if a name differs only in case from another in it, from a stored folder's, or from
  that of a student who has a laptop. So is such a name after `enroll --student`. If the student has two
  folders, merge them.

### Starting a run
- Only one command can use a classroom at a time, and the classroom and the dock can't be inside one another.
- A run is refused for a missing course, for a link or an unreadable file in a course that the class
  takes, and for a damaged record of a laptop. A record is also damaged if it says that a file in `work/`
  came from anywhere but its student's folder.
- If the list of retired laptops is damaged, every command is refused until it's mended or deleted. If the
  record of the turnaround is damaged, `resume` is refused, and `prepare` replaces it.
- A cart whose laptops are all retired is refused as empty, unless the handout has work to list on one.
- `prepare` begins a new turnaround once it has checked the roster and the records and opened each
  lesson, and before it reads any through. If a lesson then can't be read, it's refused and puts the last
  turnaround and handout back.

### Collecting
- A laptop's folder in the dock is all that a student can write to. There's no limit on what they may
  leave there, even if it takes up a connection for the whole break.
- Only a file's name and bytes are work, so dates and the permission to run it are lost. Links, pipes and
  empty folders are removed without being stored.
- Deleting a file on a laptop doesn't delete the stored one, so it comes back. A file that the teacher
  deletes stays deleted, unless the student has changed it meanwhile.
- A laptop counts as holding uncollected work from when it's marked ready until it's next collected,
  except while it's under "Hand out". If it isn't cleared then, it counts again as soon as one of its
  files can't be matched with a copy.
- A folder on a laptop that can't be read, even lost+found, keeps the laptop from being cleared, and its
  student listed as uncollected. The rest of their work is stored all the same. Work also stays on its
  laptop, uncollected, if `students/NAME` is a file or a link.
- A laptop that's marked ready, but not for the student on its record, fails and is left untouched.
  Mount it under its own name. If the mark is what's wrong, delete that.
- Each row under "To look at" appears once, whichever of the turnaround's runs stored its files, and even
  if the laptop then failed, was stopped or was retired. What wasn't stored gets none.

### Matching students with laptops
- The matching is the cheapest among the laptops that are cleared at that moment. It counts bytes of
  lessons, since a student's own folder is always copied afresh, and rounds them by about 15 bytes for
  each gigabyte in a class of 30. On a tie, students keep the laptops that they had.
- It waits for laptops that are being cleared or inspected, but not for one that has failed. With `--wait`,
  it fills docked laptops before better ones that may yet come. It stops waiting once a connection has been
  idle for `--patience`, counted only from when the matching was held up. The slow laptops then carry on,
  use up no retry, aren't waited for again, and can be given out later. Their own students still wait for
  their work.
- In the roster's order, students who haven't returned a laptop go after the rest. One that was given up on
  and is out of the dock counts as not returned. One that's retired, or may yet come while `--wait` lasts,
  costs its student no place. Students whose new laptop has just been given up on only get one that nobody
  else needs. Apart from that, no laptop is held back for a student whose old one is still being retried.
- A student whose work is stuck on a missing or broken laptop gets another, with the folder as it was
  last stored. The handout says so, and the work is merged when it turns up.

### Loading
- A link or an unreadable file in a student's folder leaves that student without a laptop, even if they
  had one to keep.
- Files in a student's folder whose names differ only in case are numbered on the laptop. A name that the
  laptop's disk can't hold fails the load. Part of a file that a failed load left is stored in unclaimed/.
- A laptop gets each lesson as it is when it's loaded, even if that has changed since the run began. If
  it trips over one that was overwritten since its clearing began, it starts again and uses up no retry.
  So a lesson that never stops changing can keep a run going until Ctrl-C.

### Failures
- A laptop's retries cover the whole run, whether it failed while being collected or loaded. They come
  after 1, 2, 4 and then every 8 seconds.
- `--patience` is the time for one step: a piece of a file, listing one folder, or syncing 40 files.
- A laptop that was given up on keeps its "failed" row, docked or not, until a later run of the turnaround
  clears it. The row counts against the exit code.
- With `--wait`, nothing announces that a failed laptop has had its last try, or that a spare which was
  unplugged is needed after all.
- A crash may lose that run's notices and failures, but no laptop that it reported ready.
- If the record of the turnaround can't be saved, a laptop isn't reported ready, and one that was ready
  isn't cleared. If nothing at all can be written to say that a laptop can't be kept, the teacher is told
  to run `prepare` next.

### Keeping a laptop
- `resume` asks whether a laptop is up to date as it starts, after any of the student's work is collected,
  and again before the handout. A lesson that changes during a `resume` puts that course's laptops out of
  date until the next one. `prepare` doesn't look for such changes.
- Being out of date isn't final: undo the change, and the laptop is kept again. But until it's loaded
  afresh, it's never kept once it has failed, been found changed or begun to be cleared, its student has
  been given another, or it has been retired or enrolled with a new record.
- A kept laptop is inspected each time that it comes to the dock, ready mark and folders included. A
  difference costs no retry, but an error or a hang does. Either way it's then like any other laptop. One
  that Ctrl-C keeps from being inspected isn't handed out, but the next `resume` may keep it.

### Enrolling a laptop again
- A laptop whose `.cart` folder is gone counts as not in the dock, until it's enrolled again, which leaves
  its record as it was. That's refused if it has nothing at all on it, since it may be an empty mount
  point. To enroll a wiped one afresh, delete its record from laptops/.
- A retired laptop keeps its record. While it may hold a student's files, `enroll` refuses it if it's
  empty, or if `--student` would change whose they are. Otherwise it's enrolled like a new laptop. Either
  way it comes back with no "failed" row.
