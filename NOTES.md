# Notes

## Rules that must always hold
1. A student's work is erased only after a stored copy matches it byte for byte.
2. No laptop is marked ready while it holds another student's files or unapproved lessons.
3. When two versions of an assignment have diverged, both are kept. Stored work is never overwritten.
4. No student is given two laptops, and no laptop is given to two students.
5. An unreliable laptop gets a limited number of retries, and doesn't hold up the rest. One that's slow
   to clear doesn't stop idle connections from loading the others.
6. No more laptops are worked on at once than the dock has connections.
7. The handout names everyone whose work is still uncollected. A kept laptop is trusted to hold none.
8. The handout gives out a laptop only if it passed its inspection for that student.
9. A student's work is stored under that student and no other.
10. What was erased from a cleared laptop doesn't come back after a power cut.
11. `resume` hands out a laptop only if it passed an inspection for that student in this turnaround,
    never an earlier class's, and the bytes that it was really given are still theirs or approved.
12. However a turnaround is split or interrupted, its handout gives no student two laptops, and no
    work is lost.
13. A retired laptop is given to no student until it's enrolled again.
14. Once `retire` has reported a laptop retired, a crash or power cut doesn't undo that.
15. Whenever two versions are stored, the handout says so, unless the run crashed.

## Other rules that a user would notice
- A docked laptop is mounted as a folder named after it, which is all that a student can write to.
- A name is one student in every class, so the roster has to tell two John Smiths apart, as by a number.
- Only a file's name and bytes are work. Dates and the permission to run a file are lost.
- There's no limit on what a student may leave, even if it takes up a connection for the whole break.
- Personal files are stored for the teacher like work, but never loaded onto a laptop again.
- A student may only have the lessons of the courses that the roster gives them.
- A student whose work is stuck on a missing or broken laptop gets another, with the folder as it was
  last stored. The handout says so, and the work is merged when it turns up.
- Nothing is thrown away, so earlier/, personal/ and unclaimed/ grow until the teacher empties them.
- `prepare` begins a new turnaround once it has checked the roster and the records and opened each
  lesson, and before it reads any through. If a lesson then can't be read, it's refused and puts the last
  turnaround and handout back.
- `prepare` collects and clears every docked laptop, even one that's ready, and lists as ready only those
  it has inspected.
- `resume` keeps a laptop that was reported ready in this turnaround, if its student is on the roster
  and it was given exactly the files and bytes that they'd be given now. It asks that as it starts,
  after any of the student's work is collected, and again before it prints the handout.
- Being out of date isn't final: undo the change, and the laptop is kept again. But until it's loaded
  afresh, it's never kept once it has failed, been found changed or begun to be cleared, its student
  has been given another, or it has been retired or enrolled with a new record.
- A laptop gets each lesson as it is when it's loaded, even if that has changed since the run began. If
  it trips over one that was overwritten since its clearing began, it starts again and uses up no retry.
  So a lesson that never stops changing can keep a run going until Ctrl-C.
- A lesson that changes during a `resume` puts that course's laptops out of date until the next one.
- Each time that a kept laptop comes to the dock, it's inspected again, ready mark and folders included.
  A difference costs no retry, but an error or a hang does. Either way it's then like any other laptop.
- A docked laptop that Ctrl-C keeps from being inspected isn't handed out, but the next `resume` may
  keep it.
- A laptop that was given up on keeps its "failed" row while it's out of the dock, and isn't waited
  for. Its student then counts as not having returned it. In a later run it gets fresh retries.
- A "failed" row goes once a later run clears the laptop, and counts against the exit code while it stands.
- A laptop counts as holding uncollected work from when it's marked ready until it's next collected,
  except while it's under "Hand out". If it isn't cleared then, it counts again as soon as one of its
  files can't be matched with a copy.
- With too few laptops, the roster's order decides. Students who haven't returned a laptop go after
  the rest, and those whose new laptop has just been given up on only get one that nobody else needs.
  Apart from that, no laptop is held back for a student whose old one is still being retried. While
  `--wait` lasts, a laptop that may yet come counts as returned.
- Copying is counted in bytes of lessons, since a student's own folder is always copied afresh. It's
  rounded for large courses, by about 15 bytes for each gigabyte in a class of 30. On a tie, students
  keep the laptops that they had.
- The matching is the cheapest among the laptops that are cleared at that moment. It doesn't wait for
  one that has failed, and with `--wait` it fills docked laptops before better ones that may yet come.
- The matching waits for laptops that are being cleared or inspected, until a connection has been idle
  for `--patience` during that wait. Idle time from before the wait doesn't count, so laptops that are
  docked together late in a `--wait` are still compared. Slow laptops then carry on, use up no retry,
  aren't waited for again, and can be given out later. Their own students still wait for their work.
- A laptop's retries cover the whole run, whether it failed while being collected or loaded. They come
  after 1, 2, 4 and then every 8 seconds.
- `--patience` is the time for one step: a piece of a file, listing one folder, or syncing 40 files.
- With `--wait`, nothing announces that a failed laptop has had its last try, or that a spare which
  was unplugged is needed after all.
- Second versions, personal files and unclaimed files get their row under "To look at" once, whichever of
  the turnaround's runs stored them, and even if the laptop then failed, was stopped or was retired. What
  wasn't stored gets none. A crash may lose that run's notices and failures, but no laptop that it
  reported ready.
- If the record of the turnaround is damaged, `resume` is refused, and `prepare` replaces it. If it
  can't be saved, a laptop isn't reported ready, and one that was ready isn't cleared. If nothing at
  all can be written to say that a laptop can't be kept, the teacher is told to run `prepare` next.
- A student whose folder can't be read doesn't keep their laptop.
- Deleting a file on a laptop doesn't delete the stored one, so it comes back. A file that the teacher
  deletes stays deleted, unless the student has changed it meanwhile.
- Links, pipes and empty folders on a laptop are removed without being stored.
- A folder on a laptop that can't be read, even lost+found, keeps the laptop from being cleared, and
  its student listed as uncollected. The rest of their work is stored all the same.
- If `students/NAME` is a file or a link, that student's work stays on its laptop, uncollected.
- A record is damaged if it says that a file in `work/` came from anywhere but its student's folder.
- Part of a file that a failed load left behind is stored in unclaimed/.
- A laptop that's marked ready, but not for the student on its record, fails and is left untouched.
  Mount it under its own name. If the mark is what's wrong, delete that.
- A laptop whose `.cart` folder is gone counts as not in the dock, until it's enrolled again. That's
  refused if it has nothing at all on it, since it may be an empty mount point. To enroll a wiped one
  afresh, delete its record from laptops/.
- A retired laptop keeps its record, so what's on it is still its student's when it comes back. While
  it may hold their files, `enroll` refuses it if it's empty, or if `--student` would change whose they
  are. Otherwise it's enrolled like a new laptop. Either way it comes back with no "failed" row.
- A retired laptop that may hold a student's work keeps its row under "Work still uncollected", and the
  warning beside that student. It isn't waited for, and doesn't count against the exit code.
- Work is written off by deleting its laptop's record from laptops/. No command does that.
- A student whose laptop was retired keeps their place in the roster's order.
- A cart whose laptops are all retired is refused as empty, unless the handout has work to list on one.
- If the list of retired laptops is damaged, every command is refused until it's mended or deleted.
- Files in a student's folder whose names differ only in case are numbered on the laptop. A name that
  the laptop's disk can't hold fails the load.
- A link or an unreadable file in a student's folder leaves that student without a laptop. In a course
  that the class takes, it stops the run before it starts, as do a missing course and a damaged record.
- The roster needs the columns `student` and `courses`, and others are ignored. It's refused if a name
  differs only in case from another in it, from a stored folder's, or from that of a student who has
  a laptop. So is such a name after `enroll --student`. If the student has two folders, merge them.
- A name has at most 240 bytes, doesn't start with a dot, and has none of `/ \ : * ? " < > |`.
- Only one run can use a classroom at a time, and the classroom and the dock can't be inside one another.
