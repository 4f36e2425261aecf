# cart

Turns a classroom's offline laptops around between classes. It collects each student's work, clears
the laptop, and loads the next student's folder and lessons, on several laptops at once. Students
get the laptops that need the least copying, and the teacher gets a handout list.

## Try it

Build it with `stet build`, which writes `tmp/main`, and put that on your PATH as `cart`.
A docked laptop is a folder `DOCK/NAME`, so plain folders will do for a trial:

    mkdir -p room/lessons/math room/lessons/art dock/L1/work dock/L2
    echo "2 + 2" > room/lessons/math/week1.txt
    echo "Mix red and blue" > room/lessons/art/week1.txt
    echo "My essay" > dock/L1/work/essay.txt
    printf 'student,courses\nAnn,math;art\nBob,art\n' > next.csv

    cart enroll L1 --student Ann --classroom room --dock dock
    cart enroll L2 --classroom room --dock dock
    cart prepare next.csv --classroom room --dock dock

Enroll each laptop once. `--student` says whose work is on it already. A disk that isn't enrolled is
never touched. `prepare` reports on each laptop as it goes, and ends with the handout, which it also
saves as `room/handout.txt`:

    2 of 2 students ready, with 49 bytes copied to their laptops

    Hand out
      Ann  L1
      Bob  L2

    Work still uncollected
      (none)

    Do not hand out
      (none)

    To look at
      (none)

| Option | Default | |
|-|-|-|
| `--connections N` | 4 | How many laptops to work on at once. |
| `--retries N` | 2 | How many more tries a laptop gets after it fails. Then its student gets a spare. |
| `--patience TIME` | 20s | How long a laptop may go without answering before that's a failure. It's also how long an idle connection waits for a slow laptop, before students are matched without it. |
| `--wait TIME` | 0s | How long to keep watching for laptops. If they don't all fit in the dock, pass `--wait 15m`, and swap each one for another when it's reported ready or spare. The run ends as soon as it needs no more. |

With too few laptops, the roster's order decides who gets one. `--wait` counts on every awaited laptop,
so if they all come and none fails, the same students get laptops as if all had been docked from the
start. **One that never comes can upset that order,** since a docked laptop may have gone to a later
student whose course it held. Retire a laptop that you know won't come.

Ctrl-C stops the work and still prints the handout. `resume` first finishes checking the lessons, which
takes a while if they're large, and a second Ctrl-C kills it. After Ctrl-C, a crash or a power cut, run
`resume`. **But if `prepare` was stopped in its very first instant, run `prepare` again,** since `resume`
would carry on the last class's turnaround. You can tell by `handout.txt`, which is then still that
class's. The same goes for a `prepare` that was refused. If in doubt, `prepare` is always safe.

Both commands exit with 0 if everyone has a laptop, all work is in and no laptop was left half done,
and otherwise with 1. 2 means that the run couldn't start, and 3 that the handout couldn't be printed,
or that it or the record of the turnaround couldn't be saved.

**The dock gives no serial numbers,** so a laptop is known only by its name there. A ready mark gives
away one that's mounted under the wrong name. Nothing gives away one with no mark, one that's mounted
under two names, or an empty mount point that's enrolled as a new laptop, or as a retired one that had
been cleared.

## In batches, or after an interruption

Each `prepare` begins a new turnaround. `cart resume ROSTER` carries on the latest one, as often as you
like, with the same options and one handout for all of its runs. The roster may change between them.
To go on with the trial above, as if the dock took one laptop at a time:

    mv dock/L2 .
    cart prepare next.csv --classroom room --dock dock    # 1 of 2 students ready
    mv dock/L1 . && mv L2 dock
    cart resume next.csv --classroom room --dock dock     # 2 of 2, with Ann still on L1

A laptop that was reported ready is kept, docked or not, if its student is on the roster and it was
given exactly the files that they'd be given now. One that's in the dock is first inspected again, and
reported as `L1: still ready`. If it has been changed or is out of date, it's collected and cleared like
any other. One that's listed as `out of date, and not in the dock` counts as uncollected, so dock it
and resume. A laptop that was given up on isn't waited for, and gets fresh retries when it's docked.

**`resume` trusts that a kept laptop that's out of the dock hasn't been used. So after a class, always
run `prepare`,** which counts every laptop that was handed out as uncollected.

## Retiring a laptop, and bringing it back

When a laptop breaks, goes for repair or is taken away, retire it. That needs no dock, but bringing it
back does. To go on with the trial:

    cart retire L2 --classroom room                       # L2 is retired
    cart resume next.csv --classroom room --dock dock     # 1 of 2, with Ann still on L1
    cart enroll L2 --classroom room --dock dock           # L2 is enrolled
    cart resume next.csv --classroom room --dock dock     # 2 of 2

`retire` takes any number of laptops. If one isn't enrolled or is retired already, or another run is
using the classroom, it retires none and exits with 2. If the disk fails so that it can't tell whether
they were retired, it says so, and you should run it again.

From the next `prepare` or `resume` on, a retired laptop is off the handout, isn't waited for, doesn't
count against the exit code, and is left alone if it's docked. The turnaround goes on, and what was
stored from the laptop stays, as do its rows under "To look at".

**Work that may still be on a retired laptop stays under "Work still uncollected",** as `Bob  on L2`
does above, and `retire` warns you of that. If Bob gets another laptop, his row says `without the work
that's still on L2`. It's collected for him when the laptop is back. If it's gone for good, or was
wiped, delete `laptops/L2.json` to give up on the work.

## Known limits

- A `prepare` that exits with 2 because it can't save the handout has still ended the last turnaround.
- Extended attributes on lessons and folders survive clearing, so students could pass notes in them.
- Deleting a lesson during `prepare` can make a healthy laptop fail.
- `resume` keeps a docked laptop whose `.cart` folder is gone, without inspecting it.
- A docked laptop whose lesson changes during `resume` is listed as `stopped before it was done`.
- If a laptop is retired with a student's work on it and then wiped, whatever it comes back with is
  stored as theirs, unless you delete its record first.

## Where things are

| In the classroom folder | |
|-|-|
| `lessons/COURSE/` | The approved lessons, which you put there. |
| `students/NAME/` | Each student's work. You can add to it and mark it. If a file has changed both here and on a laptop, the laptop's is stored beside it as `essay (2).txt`. |
| `personal/NAME/` | What a student left outside their work folder, including lessons that they edited. |
| `unclaimed/LAPTOP/` | Files from a laptop that nobody had been given. |
| `earlier/` | Versions of work and lessons that have been replaced. |
| `laptops/`, `incoming/` | The program's records of who has what, and its unfinished copies. |
| `retired.json` | Its list of the retired laptops. |
| `turnaround.json` | Its record of the latest turnaround. If that couldn't be saved, an empty `LAPTOP.withdrawn` beside it says that a laptop can't be kept. |

A ready laptop holds `work/`, `lessons/COURSE/`, an empty folder `.cart` that shows it's enrolled,
and an empty file `READY for NAME.txt`.

## What's proved, and what's tested

Nearly all of the proofs say what never happens, so it's only tested that the job gets done at all.
They're about what the program asks of the disks and what they answer, and they share these gaps:
- They suppose that a disk keeps what it has synced, and that no other program changes a file while
  it's being worked on.
- They know a laptop only by its name in the dock and its ready mark, and a folder only by its path.
  So they can't see one that's mounted in two places.
- It's only tested that the program's records read back as they were saved, that the roster is read
  correctly, that a ready mark is recognized, and that a file's digest (its fingerprint) is right.
  A loaded file is taken to have its original's digest if their 64-bit checksums agree.

**Proved**
- *Erasing.* A file with anything in it is removed only right after every byte has matched its copy.
  The file is on a laptop in `--dock`, the copy is in `--classroom`, and neither folder is inside the
  other. The program's unfinished copies in `incoming/` never count as copies, and are the only files
  that it removes without that check.
- *Syncing.* A collected file's copy is synced before the file is erased. The erasing is synced before
  the laptop stops being its student's, and a load is synced before it's inspected.
- *Whose work.* A laptop is recorded as a student's before it's marked ready for them. What's collected
  from it never goes to another student's folder, and a new or changed file in `work/` goes to their
  `students/NAME/`. It's only tested that `enroll` records the right student, that it refuses an empty
  mount point for a laptop that may hold a student's files, and that names which differ only in case
  are refused.
- *The wrong laptop.* A disk with ready marks is collected only if one of them is for the student on
  its record. No disk is loaded while it has a mark.
- *Ready.* A laptop is marked ready only after an inspection of every folder on its disk, in which
  every file was an exact copy of one in that student's folder or courses. It's only tested that the
  laptop has all of its files and no stray folders.
- *Versions.* No file is overwritten, apart from the program's records and the handout. A stored file
  gives way only if it has the digest on record for the one that the laptop was given, and then it
  moves to `earlier/`. Otherwise both versions are stored. It's only tested that the handout says so.
- *The handout.* Each laptop under "Hand out" passed its inspection in this run for the student
  beside it, or is kept for them. Any other that was handed out stays under "Work still uncollected"
  until every file with anything in it has a copy. That's proved of the rows of those two lists. It's
  only tested that every laptop's record is found, that a file which appears or changes after it was
  collected is noticed, and that the printed handout shows how the run ended.
- *Kept laptops.* `resume` keeps a laptop only if the turnaround's record has it for that student, and
  its own record lists just the files and digests that they'd be given now, all from their folder or
  courses. It asks that again before the handout. Each digest on that record is taken for the laptop's
  own copy, and it's only tested that this catches a file which changed before it was copied. **Nothing
  is proved of what happens to a laptop while it's out of the dock.** It's only tested that `resume`
  notices a lesson that changes while it runs, and `prepare` doesn't look for that.
- *The turnaround's record.* A laptop goes on it only after passing its inspection, and takes the place
  of any other that its student had. That's saved before the laptop is reported ready. It's taken off
  before its clearing begins. `prepare` saves the record and the handout before it takes the digest of
  any lesson. It's only tested that this empties the record, that a refusal leaves the old one standing,
  and that a laptop which fails or has changed is taken off it.
- *Still ready.* A kept laptop is reported `still ready` only after another inspection, in which every
  file but its ready mark was a copy of one that the student may have. That inspection writes nothing
  to the laptop. It's only tested that each kept laptop in the dock gets one.
- *Retired laptops.* `prepare` and `resume` schedule nothing for a laptop that's on the retired list,
  and give it to no student. `retire` prints `is retired` only once a list with all of the named laptops
  is saved and synced. Only `enroll` takes a laptop off the list, and only one that you name. It's only
  tested that a refusal retires none, and that a laptop which comes back isn't kept and still has its
  student.
- *Limits.* Each failed try counts against its laptop, unless the run is being stopped or a lesson was
  found to have changed during the try, and one that has used up `--retries` gets no more in that run.
  It's only tested that a change excuses just one try, and only trouble with that lesson.
  No more than `--connections` laptops are worked on at once, not counting a hung one whose unanswered
  call has been abandoned.

**Checked on every run**
- No student is given a second laptop, and no laptop a second student.
- An inspection is credited only to the laptop and the student that the schedule meant it for.
- A laptop's record lists no file from another student's folder. That the program never saves such a
  record is proved.
- What's left on a cleared laptop for the next load to keep or erase is all below `lessons/`.

**Only tested**
- That those syncs are enough, and that a second `prepare` or a `resume` finishes the job. Simulations
  try crashes, power cuts, and full or failing disks, on `retire` too. `stet test --thorough` tries
  about a third of their faults.
- That every laptop which is up to date is kept, on random batches, rosters and changes. So are the
  bytes, notices and failures that a handout carries over from earlier runs, on examples.
- That Ctrl-C gives a handout, that a lesson which is overwritten costs no retry, and that "To look at"
  has a row for just what was stored. Each is tried at every file operation of a small run, apart from
  Ctrl-C in its first instant.
- That the matching copies the least, by comparing it with every other matching of small classes, and
  that the roster's order decides who goes without, on random orders of arrival.
- Hung, slow, unreadable and read-only laptops, a folder that's too big for any laptop, the delays
  between retries, swapping laptops during a run, the rest of the handout, and the exit codes.

The tests use folders and simulated disks. It hasn't been tried with a real dock.
