# cart

`cart` gets a classroom's offline laptops ready for the next class, during a short break. It stores
the work that each student left on a laptop, clears the laptop, and loads the next student's folder
and lessons. It works on several laptops at once, and gives students the ones that need the least
copying. At the end it prints a handout, which tells you who gets which laptop and whose work is
still uncollected. That whole job is called a turnaround.

## Try it

A docked laptop is just a folder that's named after it, so plain folders will do for a trial. Run
these commands in this project's folder. They build the program, and make a classroom with two
courses, a dock with two laptops, and a roster for the next class.

    stet build
    mkdir tmp/trial && cp tmp/main tmp/trial/cart && cd tmp/trial

    mkdir -p room/lessons/math room/lessons/art dock/L1/work dock/L2
    echo "2 + 2" > room/lessons/math/week1.txt
    echo "Mix red and blue" > room/lessons/art/week1.txt
    echo "My essay" > dock/L1/work/essay.txt
    printf 'student,courses\nAnn,math;art\nBob,art\n' > next.csv

Enroll each laptop once, since a disk that isn't enrolled is never touched. `--student` says whose
work is on it already. Then run `prepare`, as you will after every class.

    ./cart enroll L1 --student Ann --classroom room --dock dock
    ./cart enroll L2 --classroom room --dock dock
    ./cart prepare next.csv --classroom room --dock dock

`prepare` reports on each laptop as it goes. It ends with this handout, which it also saves as
`room/handout.txt`. Ann's essay is now in `room/students/Ann`, and is back on her laptop too.

    2 of 2 students ready, with 49 bytes copied to their laptops

    Hand out
      Ann  L1
      Bob  L2

    Work still uncollected
      (none)

    Do not hand out
      (none)

    To look at
      (none)

"To look at" tells you when two versions of an assignment were stored, and when a laptop held personal
files, or files whose owner isn't known.

## Between classes

The roster is a CSV file with the columns `student` and `courses`, and any others are ignored. Put
semicolons between a student's courses. They get the lessons of those courses and no others. A name
means the same student in every class, so tell two John Smiths apart, for example with a number.

`prepare` collects and clears every docked laptop, even one that's ready. It takes these options:

| Option | Default | What it sets |
|-|-|-|
| `--connections N` | 4 | This many laptops are worked on at once. |
| `--retries N` | 2 | A laptop that fails gets this many more tries. Then its student gets a spare. |
| `--patience TIME` | 20s | A laptop fails if it doesn't answer for this long. An idle connection also waits this long for a slow laptop, and then students are matched without it. |
| `--wait TIME` | 0s | The run watches this long for more laptops, but ends as soon as it needs no more. |

If the laptops don't all fit in the dock, pass `--wait 15m`, and swap each one for another when it's
reported ready or spare.

With too few laptops, the roster's order decides who gets one. `--wait` counts on every missing laptop,
so if they all come and none fails, the same students get laptops as if all had been docked from the
start. One that never comes can upset that order, so retire a laptop that you know won't come.

The program exits with 0 if everyone has a laptop, all work is in and no laptop was left half done,
and otherwise with 1. It exits with 2 if it couldn't start. It exits with 3 if it couldn't print or
save the handout, or couldn't save its record of the turnaround.

## In batches, or after an interruption

Each `prepare` begins a new turnaround. `resume` carries on the latest one, as often as you like. It
takes the same options, the roster may change in between, and its handout covers all of the runs. This
goes on with the trial, as if the dock took one laptop at a time:

    mv dock/L2 .
    ./cart prepare next.csv --classroom room --dock dock    # 1 of 2 students ready
    mv dock/L1 . && mv L2 dock
    ./cart resume next.csv --classroom room --dock dock     # 2 of 2 students ready

`resume` keeps a laptop that was reported ready, docked or not, if its student is on the roster and it
was given exactly the files that they'd be given now. One that's in the dock is first inspected again,
and reported as `still ready`. If it has been changed or is out of date, it's collected and cleared
like any other. One that's listed as `out of date, and not in the dock` counts as uncollected, so dock
it and resume. A laptop that was given up on isn't waited for, and gets fresh retries when it's docked.

**After a class, always run `prepare`.** It counts every laptop that was handed out as uncollected,
while `resume` trusts that a ready laptop outside the dock hasn't been used.

Ctrl-C stops the work and still prints the handout. `resume` first finishes checking the lessons, which
takes a while if they're large, and a second Ctrl-C kills it. After Ctrl-C, a crash or a power cut, run
`resume`. **But if `prepare` was refused, or was stopped in its very first instant, run `prepare`
again,** since `resume` would carry on the last class's turnaround. You can tell by `handout.txt`,
which is then still that class's. If you're in doubt, `prepare` is always safe.

## Retiring a laptop, and bringing it back

When a laptop breaks, goes for repair or is taken away, retire it. That needs no dock. To bring it
back, dock it and enroll it again. This goes on with the trial:

    ./cart retire L2 --classroom room                       # L2 is retired
    ./cart resume next.csv --classroom room --dock dock     # 1 of 2 students ready
    ./cart enroll L2 --classroom room --dock dock           # L2 is enrolled
    ./cart resume next.csv --classroom room --dock dock     # 2 of 2 students ready

`retire` takes any number of laptops. If one isn't enrolled or is retired already, it retires none and
exits with 2. If the disk fails so that it can't tell whether they were retired, it says so, and you
should run it again.

From the next run on, a retired laptop is off the handout, isn't waited for, doesn't count against the
exit code, and is left alone if it's docked. The turnaround goes on, and what was stored from the
laptop stays.

Work that may still be on a retired laptop stays under "Work still uncollected", and `retire` warns
you of that. If its student gets another laptop, their row says `without the work that's still on L2`.
The work is collected when the laptop is back. If it's gone for good, the only way to give up on it is
to delete the laptop's record, which here is `room/laptops/L2.json`.

## Where things are

| In the classroom folder | What it holds |
|-|-|
| `lessons/COURSE/` | You put the approved lessons here. |
| `students/NAME/` | This is a student's work, which you can add to and mark. If a file has changed both here and on a laptop, the laptop's is stored beside it, as `essay (2).txt`. |
| `personal/NAME/` | This is what a student left outside their work folder, including lessons that they edited. It's never loaded onto a laptop again. |
| `unclaimed/LAPTOP/` | These files came from a laptop that nobody had been given. |
| `earlier/` | These versions of work and lessons have been replaced. |
| `laptops/`, `retired.json` | The program records here who has each laptop, and which are retired. |
| `turnaround.json` | This is its record of the latest turnaround. If that couldn't be saved, an empty `LAPTOP.withdrawn` beside it says that a laptop can't be kept. |
| `incoming/` | These are its unfinished copies. |

Nothing is thrown away, so `personal/`, `unclaimed/` and `earlier/` grow until you empty them.

A ready laptop holds `work/`, `lessons/COURSE/`, an empty folder `.cart` that shows it's enrolled, and
its ready mark, which is an empty file called `READY for NAME.txt`.

## Known limits

- **The dock gives no serial numbers,** so a laptop is known only by its name there. A ready mark gives
  away one that's mounted under the wrong name. Nothing gives away one with no mark, or one that's
  mounted under two names. Nor is it noticed if an empty folder in the dock is enrolled as a new
  laptop, or as a retired one that had been cleared.
- If a laptop is retired with a student's work on it and then wiped, whatever it comes back with is
  stored as theirs, unless you delete its record first.
- Extended attributes on lessons and folders survive clearing. Those are notes that a file can carry
  outside its contents, so students could pass messages in them.
- A `prepare` that exits with 2 because it can't save the handout has ended the last turnaround.
- Deleting a lesson during `prepare` can make a healthy laptop fail.
- `resume` keeps a docked laptop whose `.cart` folder is gone, without inspecting it.
- A docked laptop whose lesson changes during `resume` is listed as `stopped before it was done`.

## What's proved, and what's only tested

A proof covers every case, and a test covers just the cases that it tries. The proofs suppose that a
disk keeps what it says it has saved, that no other program changes a file while it's being worked on,
and that each laptop is mounted in just one place.

**These things are proved:**
- A file with anything in it is erased from a laptop only just after every byte has matched a copy in
  the classroom.
- Files are never stored under any student but the one on their laptop's record, and that student is
  recorded before the laptop is marked ready. It's only tested that `enroll` records the right one.
- A laptop is marked ready, or reported still ready, only after an inspection in which every file but
  its ready mark was an exact copy from that student's folder or courses. It's only tested that none
  of their files is missing.
- Stored work is never overwritten. A stored version gives way only if it has the fingerprint of the
  one that the laptop was given, and then it moves to `earlier/`.
- Each laptop under "Hand out" passed its inspection for the student beside it, or was kept for them by
  `resume`. Any other that was handed out is listed as uncollected until every file with anything in it
  has been stored. It's only tested that every laptop's record is found, that a file which changes after
  it was stored is noticed, and that these lists are printed correctly.
- `resume` keeps a laptop only if the records show that it was given just what its student would be
  given now. Nothing is proved about what happens to a laptop outside the dock.
- A retired laptop isn't worked on or given to anyone, and only `enroll` takes it off the retired list.
- A laptop that has used up its retries gets no more tries in that run. Every failure counts, unless the
  run is being stopped or a lesson was found to have changed during the try.
- No more laptops are worked on at once than `--connections` allows, not counting a hung one that the
  program has stopped waiting for.

**One rule is checked on every run,** and the program would stop before it broke it: no student is
given two laptops, and no laptop is given to two students.

**Everything else here is only tested,** including these things:
- The job gets done at all, and the students get the laptops that need the least copying.
- The roster, the records and the ready marks are read correctly. The proofs rely on that.
- A file's fingerprint tells whether it has changed, and a lesson that changes during `resume` is
  noticed. The proofs rely on those too.
- No work is lost to a crash, a power cut, or a full or failing disk, and another run finishes the job.
  The tests simulate about two in five of the faults that could strike a few small runs.
- Ctrl-C gives a true handout, "To look at" has a row for just what was stored, and the exit code is
  right.
- Hung, slow, unreadable and read-only laptops don't hold up the rest.

The tests use plain folders and simulated disks. The program hasn't been tried with a real dock.

## For the next programmer

NOTES.md has the rules that must always hold, and the finer ones that this page leaves out. To check a
change, run `stet prove --thorough` and then `stet test --thorough --scripts`.

Start reading at `src/turnaround.stet`, which has `prepare` and `resume`. `src/schedule.stet` decides
what happens next, `src/connections.stet` carries that out, and `src/jobs.stet` clears, loads or
inspects one laptop. The claims about the whole program are in `src/main.stet`. The tests in
`src/scenes/` run it on a simulated machine, with a file for each subject, and they share the helpers
in `commands.tests`, `disk.tests`, `setups.tests` and `sweeps.tests` there.
