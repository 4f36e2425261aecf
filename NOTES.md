# Notes

## Open questions about the spec
- **How does a laptop reach the teacher's computer?** The spec doesn't say. We take it that a docked
  laptop is mounted as a folder named after it, and that this folder is all that a student can write to.
  A ready mark gives away a laptop under the wrong name. Nothing gives away one with no mark, one
  that's mounted under two names, or an empty mount point that's enrolled as a new laptop. That would
  take an identity for each disk, such as a serial number from the dock.
- **Can two students have the same name?** We take a name to be one student in every class, so two
  John Smiths would share a folder. The roster has to tell them apart, as by a number.
- **Should a second run keep the laptops that the first made ready?** We say no. So after Ctrl-C with
  a small dock, they have to be docked again, or their students are given others.
- **Is anything but a file's name and bytes work?** We say no, so links, empty folders, dates and the
  permission to run a file are lost. A programming class may need them.
- **Is there a limit on what a student may leave?** We set none, so a huge file or thousands of nested
  folders can take up a connection for the whole break.
- **Are "personal files" thrown away?** We can't tell them from work that was saved in the wrong place,
  so they're stored for the teacher like work, but never loaded onto a laptop again.
- **Is a lesson approved for everyone, or for a course?** We take the stricter reading: a student may
  only have the lessons of the courses that the roster gives them.
- **Should a student whose work is stuck on a missing or broken laptop get another?** We say yes, with
  the folder as it was last stored. The handout says so, and the work is merged when it turns up.
- **May anything ever be thrown away?** We say no, so earlier/, personal/ and unclaimed/ grow until the
  teacher empties them.

## Rules that must always hold
1. A student's work is erased only after a stored copy matches it byte for byte.
2. No laptop is marked ready while it holds another student's files or unapproved lessons.
3. When two versions of an assignment have diverged, both are kept. Stored work is never overwritten.
4. No student is given two laptops, and no laptop is given to two students.
5. An unreliable laptop gets a limited number of retries, and doesn't hold up the rest.
6. No more laptops are worked on at once than the dock has connections.
7. The handout names everyone whose work is still uncollected.
8. The handout gives out a laptop only if it passed its inspection for that student.
9. A student's work is stored under that student and no other.
10. What was erased from a cleared laptop doesn't come back after a power cut.

## Other rules that a user would notice
- Each run is a whole turnaround. Every docked laptop is collected and cleared, even one that's ready,
  and only laptops that this run has inspected are listed as ready.
- A laptop counts as holding uncollected work from when it's marked ready until it's next collected.
  If it isn't cleared then, it counts again as soon as one of its files can't be matched with a copy.
- With too few laptops, the roster's order decides. Students who haven't returned a laptop go after
  the rest, and those whose new laptop has just been given up on only get one that nobody else needs.
  Apart from that, no laptop is held back for a student whose old one is still being retried.
- Copying is counted in bytes of lessons, since a student's own folder is always copied afresh. It's
  rounded for large courses, by about 15 bytes for each gigabyte in a class of 30. On a tie, students
  keep the laptops that they had.
- The matching is the cheapest among the laptops that are cleared at that moment. It doesn't wait for
  one that has failed, and with `--wait` it fills docked laptops before better ones that may yet come.
- A laptop's retries cover the whole run, whether it failed while being collected or loaded. They come
  after 1, 2, 4 and then every 8 seconds.
- `--patience` is the time for one step: a piece of a file, listing one folder, or syncing 40 files.
- With `--wait`, nothing announces that a failed laptop has had its last try, or that a spare which
  was unplugged is needed after all.
- "To look at" has only what this run found, so a crash can leave two versions stored and unreported.
- Deleting a file on a laptop doesn't delete the stored one, so it comes back. A file that the teacher
  deletes stays deleted, unless the student has changed it meanwhile.
- Links, pipes and empty folders on a laptop are removed without being stored.
- A folder on a laptop that can't be read, even lost+found, keeps the laptop from being cleared, and
  its student listed as uncollected. The rest of their work is stored all the same.
- If `students/NAME` is a file or a link, that student's work stays on its laptop, uncollected.
- A record is damaged if it says that a file in `work/` came from anywhere but its student's folder.
- Part of a file that a failed load left behind is stored in unclaimed/.
- A laptop that's marked ready, but not for the student on its record, fails and is left untouched.
  Mount it under its own name. If the mark is what's wrong, delete that.
- A laptop whose `.cart` folder is gone counts as not in the dock, until it's enrolled again. That's
  refused if it has nothing at all on it, since it may be an empty mount point. To retire a laptop, or
  to enroll a wiped one afresh, delete its record from laptops/.
- Files in a student's folder whose names differ only in case are numbered on the laptop. A name that
  the laptop's disk can't hold fails the load.
- A link or an unreadable file in a student's folder leaves that student without a laptop. In a course
  that the class takes, it stops the run before it starts, as do a missing course and a damaged record.
- The roster needs the columns `student` and `courses`, and others are ignored. It's refused if a name
  differs only in case from another in it, from a stored folder's, or from that of a student who has
  a laptop. So is such a name after `enroll --student`. If the student has two folders, merge them.
- A name has at most 240 bytes, doesn't start with a dot, and has none of `/ \ : * ? " < > |`.
- Only one run can use a classroom at a time, and the classroom and the dock can't be inside one another.
