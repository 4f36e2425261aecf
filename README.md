# cart

Turns a classroom's offline laptops around between classes. It collects each student's work, clears
the laptop, and loads the next student's folder and lessons, on several laptops at once. Students
get the laptops that need the least copying, and the teacher gets a handout list.

## Try it

Build it with `stet build`, which writes `tmp/main`, and put that on your PATH as `cart`.
A docked laptop is a folder `DOCK/NAME`, so plain folders will do for a trial:

    mkdir -p room/lessons/math room/lessons/art dock/L1/work dock/L2
    echo "2 + 2" > room/lessons/math/week1.txt
    echo "Mix red and blue" > room/lessons/art/week1.txt
    echo "My essay" > dock/L1/work/essay.txt
    printf 'student,courses\nAnn,math;art\nBob,art\n' > next.csv

    cart enroll L1 --student Ann --classroom room --dock dock
    cart enroll L2 --classroom room --dock dock
    cart prepare next.csv --classroom room --dock dock

Enroll each laptop once. `--student` says whose work is on it already. A disk that isn't enrolled is
never touched. `prepare` reports on each laptop as it goes, and ends with the handout, which it also
saves as `room/handout.txt`:

    2 of 2 students ready, with 49 bytes copied to their laptops

    Hand out
      Ann  L1
      Bob  L2

    Work still uncollected
      (none)

    Do not hand out
      (none)

    To look at
      (none)

| Option | Default | |
|-|-|-|
| `--connections N` | 4 | How many laptops to work on at once. |
| `--retries N` | 2 | How many more tries a laptop gets after it fails. Then its student gets a spare. |
| `--patience TIME` | 20s | How long a laptop may go without answering before that's a failure. |
| `--wait TIME` | 0s | How long to keep watching for laptops. If they don't all fit in the dock, pass `--wait 15m`, and swap each one for another when it's reported ready or spare. The run ends as soon as it needs no more. |

Ctrl-C stops the work and still prints the handout. After that, a crash or a power cut, just run it
again. It exits with 0 if everyone has a laptop, all work is in and no laptop was left half done, and
otherwise with 1. 2 means that it couldn't start, and 3 that the handout couldn't be saved or printed.

## Where things are

| In the classroom folder | |
|-|-|
| `lessons/COURSE/` | The approved lessons, which you put there. |
| `students/NAME/` | Each student's work. You can add to it and mark it. If a file has changed both here and on a laptop, the laptop's is stored beside it as `essay (2).txt`. |
| `personal/NAME/` | What a student left outside their work folder, including lessons that they edited. |
| `unclaimed/LAPTOP/` | Files from a laptop that nobody had been given. |
| `earlier/` | Versions of work and lessons that have been replaced. |
| `laptops/`, `incoming/` | The program's records of who has what, and its unfinished copies. |

A ready laptop holds `work/`, `lessons/COURSE/`, an empty folder `.cart` that shows it's enrolled,
and an empty file `READY for NAME.txt`.

## What's proved, and what's tested

The proofs are about what the program reads from the disks, and suppose that no other program
changes a laptop while it's being worked on.

**Proved**
- A file with anything in it is removed only right after it was compared with its copy, and that
  comparison only passes if every byte is the same. The one exception is the program's own unfinished
  copies, in `incoming/`. That the copy is in the classroom folder is only tested.
- A laptop is marked ready only after a listing of its whole disk, in which every file was an exact
  copy of one in that student's folder or in one of their courses.
- No file is overwritten, apart from the laptops' records and the handout.
- The rule for a changed assignment replaces the stored version only if that's the one that the laptop
  was given, and otherwise keeps both. Finding those versions and acting on the rule are only tested.
- Each failure that's reported to the schedule counts against its laptop, and the schedule gives no
  more work to one that has used up its retries.

**Checked on every run**
- No student is given a second laptop, and no laptop a second student.

**Only tested**
- That work goes to the right student's folder, and that a ready laptop has all of its files and no
  stray folders.
- That copies are safely on the disk before their originals are erased, and that a second run finishes
  the job. A simulation tries crashes, power cuts, and full or failing disks.
- That the matching copies the least, by comparing it with every other matching of small classes.
- The limit on connections, hung laptops, swapping laptops during a run, and the handout.

The tests use folders and simulated disks. It hasn't been tried with a real dock.
