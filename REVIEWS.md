# Reviews
Each review describes the program at its commit. Bugs 1 to 4 have since been fixed, and one slow laptop
no longer keeps the class waiting. Bug 5 and the other questions stand.

## 2027-01-09, at deaedb0
Tried with the built program, on plain folders:
- Odd file names (not UTF-8, control characters, 255 bytes, an 8,000-byte path), a file that becomes a
  folder, links and pipes in the classroom and the dock, odd rosters, and records that are cut short.
- `retire` with wrong and repeated names, during another run, and on every laptop; then `enroll` again.
- Lessons that change, and laptops that arrive, during `--wait`.
- 7,400 runs in random sequences of classes, batches, `retire`, `enroll`, Ctrl-C and `kill -9`, with
  changes only between runs. No work was lost, and each laptop on a handout held just the right files.
- 20,000 files on one laptop (31 s), and 300 laptops (2 s).

Not tried: a real dock, FAT disks, power cuts, and hung, full or unreadable disks.

### Bug 1: `resume` hands out a laptop that holds an unapproved lesson
A lesson is overwritten by mistake during a run, and the teacher then puts it right.

    mkdir -p room/lessons/math dock/L1 out
    echo "2 + 2" > room/lessons/math/week1.txt
    printf 'student,courses\nAnn,math\n' > next.csv
    cart enroll L1 --classroom room --dock dock
    mv dock/L1 out
    (sleep 2; echo "ANSWER KEY" > room/lessons/math/week1.txt; mv out/L1 dock) &
    cart prepare next.csv --wait 1m --classroom room --dock dock
    mv dock/L1 out
    echo "2 + 2" > room/lessons/math/week1.txt
    cart resume next.csv --classroom room --dock dock
    cat out/L1/lessons/math/week1.txt

**Right:** L1 is `out of date, and not in the dock`, and `resume` exits with 1. Rule 11 in NOTES.md
hands out a laptop only if everything that it was given is still approved, and L1 was given the key.

**Seen:** `Ann  L1` under "Hand out", no warning, and exit 0. The laptop's file says `ANSWER KEY`. It
also happens if the run with `--wait` is a `resume`. That one does say that the laptop is out of date,
but the next one hands it out.

### Bug 2: with `--wait` and too few laptops, a student loses their place to a later one

    mkdir -p room/lessons/math room/lessons/art room/lessons/law dock/L1 dock/L2/lessons out
    for course in math art law; do echo $course > room/lessons/$course/week1.txt; done
    cp -r room/lessons/law dock/L2/lessons
    printf 'student,courses\nAnn,math\nBob,art\nCy,law\n' > next.csv
    cart enroll L1 --student Ann --classroom room --dock dock
    cart enroll L2 --classroom room --dock dock
    mv dock/L1 out
    (sleep 2; mv out/L1 dock) &
    cart prepare next.csv --wait 1m --classroom room --dock dock

**Right:** Bob gets a laptop. NOTES.md says that with too few laptops the roster's order decides, and
that students who haven't returned one go after the rest. Bob is ahead of Cy wherever Ann stands. He
does get one if both laptops are docked from the start, or if there's no `--wait` and L1 never comes.

**Seen:** `Ann  L1`, `Bob  -   no laptop is ready` and `Cy   L2`.

### For the owner to decide
Each of these was seen, and README.md or NOTES.md allows it or leaves it open.
- **Should `prepare` notice a lesson that changes while it runs, as `resume` does?** Delete a lesson
  during `prepare --wait`, and a laptop that was ready already is handed out with it, with no warning.
  The next laptop for that course, though healthy, ends as `failed 3 times`, and its student gets
  none. A lesson that's added meanwhile reaches no laptop, and the run exits with 0. A `resume` mends it.
- **Should a laptop that was handed out, and comes back with no ready mark, be queried?** Two that had
  lost their marks were mounted under each other's names. Ann's work was stored as Bob's and handed out
  to him, and the reverse, with exit 0. Mounting a spare as Bob's L1 also takes his work off "Work still
  uncollected". So does enrolling his retired laptop when it has been wiped but has a `lost+found`.
- **Should `enroll` take an empty folder for a retired laptop that was cleared?** Enroll it before it's
  mounted, and the bare mount point is loaded. The handout says `Cy  L2`, with exit 0, though the real
  L2 is blank and Cy's files are on the teacher's computer.
- **Should a docked laptop whose `.cart` is gone be kept on trust?** `resume` takes it to be out of the
  dock, so it handed one out uninspected, with a stray file on it, and exited with 0.
- **Should `resume` guard against being run after a class?** Bob's used laptop, out of the dock, was
  handed out again, and the handout listed no uncollected work.
- **Is `stopped before it was done` the right reason** for a docked laptop whose lesson changed during
  a `resume`? Nothing was stopped, and it's only out of date.

## 2027-01-09, second review, at b29e15a
Tried with the built program, on plain folders, where the review above didn't look:
- 2,000 runs, of which 1,567 had a fault injected into their system calls, each followed by a run with
  none: failing, unplugged, read-only, full and stalling disks, corrupted writes, and Ctrl-C. No work was
  lost or left off a handout, each laptop on one held just the right files, and the next run finished.
- Laptops that hang for good, an unreadable folder, and a classroom disk that can't swap two files.
- Ctrl-C and `kill -9` as a run starts, and links and files in place of the classroom's own folders.
- Extreme options, rosters that are ragged or piped in, and 40 connections with only 256 open files.
- 15 laptops with 5,000 lessons each: 44 s to load, and 37 s to turn around with nothing to copy.

Not tried: a real dock, FAT disks and power cuts. No code has changed since bugs 1 and 2, so they stand.
Bug 2 also happens if the laptop never comes: with `--wait`, the only docked one went to the second of
two students, whose course it held, and the first got none.

Each of these bugs starts in an empty folder, with:

    mkdir -p room/lessons/math dock/L1 out
    echo "2 + 2" > room/lessons/math/week1.txt
    printf 'student,courses\nAnn,math\n' > next.csv
    cart enroll L1 --classroom room --dock dock
    cart prepare next.csv --classroom room --dock dock

### Bug 3: after an early Ctrl-C in `prepare`, `resume` hands out the last class's used laptop
The teacher does just what README.md says: `prepare` after a class, and `resume` after Ctrl-C.

    truncate -s 2G room/lessons/math/video.mp4
    cart prepare next.csv --classroom room --dock dock
    echo "My essay" > dock/L1/work/essay.txt; mv dock/L1 out    # the class
    timeout -s INT 0.5 cart prepare next.csv --classroom room --dock dock
    cart resume next.csv --classroom room --dock dock

**Right:** the stopped `prepare` prints a handout, as README.md says that it does. That and the next
have `Ann  on L1` under "Work still uncollected", and don't hand L1 out (rules 7 and 11). Both exit with 1.

**Seen:** `prepare` dies without a word, and `room/handout.txt` is still the last class's. `resume` then
prints `Ann  L1` under "Hand out" and no uncollected work, and exits with 0. The essay is only on L1.
`kill -9` does the same. The window was about 2 s with this course, and is wider with larger ones.
Ctrl-C in the first or last 2 s of a `resume` gives no handout either.

### Bug 4: two versions are stored and never reported, if something else on the laptop can't be stored

    mkdir -p room/students/Ann room/personal
    echo "Teacher's version" > room/students/Ann/essay.txt
    echo "Ann's version" > dock/L1/work/essay.txt
    echo "Diary" > dock/L1/diary.txt; touch room/personal/Ann    # so that this can't be stored
    cart prepare next.csv --classroom room --dock dock

**Right:** "To look at" has `two versions:` for the essay. NOTES.md says that it has what all of the
turnaround's runs found, and that only a crash may leave two versions stored and unreported.

**Seen:** Ann's version is stored as `essay (2).txt`, and "To look at" says `(none)`. L1 is listed as
failed and uncollected, but the row for the essay only comes if L1 is later collected in full. An
unreadable `lost+found` does the same on every run, and once that laptop is retired, the row never comes.

### Bug 5: a `prepare` that's refused with exit 2 still ends the turnaround

    mv dock/L1 out
    mv room/handout.txt . && ln -s ../handout.txt room/handout.txt
    cart prepare next.csv --classroom room --dock dock    # exit 2: it's a symbolic link
    rm room/handout.txt
    cart resume next.csv --classroom room --dock dock

**Right:** `Ann  L1`, and exit 0. Exit 2 means that the run couldn't start, and NOTES.md says that a
`prepare` that's refused doesn't begin a new turnaround.

**Seen:** `Ann  -  no laptop is ready`, `Ann  on L1` as uncollected, and exit 1. `turnaround.json` has
been emptied, so every ready laptop has to be docked and loaded again. A disk that fills up just as
the handout is first saved does the same.

### For the owner to decide
- **Should one slow laptop keep the whole class waiting?** No laptop is loaded until each docked one
  has been cleared or has failed. With a 20 GB file on Ann's, three others were cleared and sat idle,
  and Ctrl-C after 8 s gave `0 of 2 students ready`, though Ann wasn't on the roster. `resume` got no
  further. NOTES.md says only that such a file may take up *a* connection for the whole break. A
  sparse file costs a student nothing to make, and the 4 GB that had been copied stayed in `incoming/`.
- **Should clearing remove extended attributes?** A note that was set as `user.note` on a lesson, on
  `lessons/` and on `.cart` of Ann's laptop was still on all three when it was marked ready for Cy, with
  exit 0. NOTES.md counts only names and bytes as work, but students could pass messages this way.
