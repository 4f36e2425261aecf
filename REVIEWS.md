# Reviews

## 2027-01-09, at deaedb0
Tried with the built program, on plain folders:
- Odd file names (not UTF-8, control characters, 255 bytes, an 8,000-byte path), a file that becomes a
  folder, links and pipes in the classroom and the dock, odd rosters, and records that are cut short.
- `retire` with wrong and repeated names, during another run, and on every laptop; then `enroll` again.
- Lessons that change, and laptops that arrive, during `--wait`.
- 7,400 runs in random sequences of classes, batches, `retire`, `enroll`, Ctrl-C and `kill -9`, with
  changes only between runs. No work was lost, and each laptop on a handout held just the right files.
- 20,000 files on one laptop (31 s), and 300 laptops (2 s).

Not tried: a real dock, FAT disks, power cuts, and hung, full or unreadable disks.

### Bug 1: `resume` hands out a laptop that holds an unapproved lesson
A lesson is overwritten by mistake during a run, and the teacher then puts it right.

    mkdir -p room/lessons/math dock/L1 out
    echo "2 + 2" > room/lessons/math/week1.txt
    printf 'student,courses\nAnn,math\n' > next.csv
    cart enroll L1 --classroom room --dock dock
    mv dock/L1 out
    (sleep 2; echo "ANSWER KEY" > room/lessons/math/week1.txt; mv out/L1 dock) &
    cart prepare next.csv --wait 1m --classroom room --dock dock
    mv dock/L1 out
    echo "2 + 2" > room/lessons/math/week1.txt
    cart resume next.csv --classroom room --dock dock
    cat out/L1/lessons/math/week1.txt

**Right:** L1 is `out of date, and not in the dock`, and `resume` exits with 1. Rule 11 in NOTES.md
hands out a laptop only if everything that it was given is still approved, and L1 was given the key.

**Seen:** `Ann  L1` under "Hand out", no warning, and exit 0. The laptop's file says `ANSWER KEY`. It
also happens if the run with `--wait` is a `resume`. That one does say that the laptop is out of date,
but the next one hands it out.

### Bug 2: with `--wait` and too few laptops, a student loses their place to a later one

    mkdir -p room/lessons/math room/lessons/art room/lessons/law dock/L1 dock/L2/lessons out
    for course in math art law; do echo $course > room/lessons/$course/week1.txt; done
    cp -r room/lessons/law dock/L2/lessons
    printf 'student,courses\nAnn,math\nBob,art\nCy,law\n' > next.csv
    cart enroll L1 --student Ann --classroom room --dock dock
    cart enroll L2 --classroom room --dock dock
    mv dock/L1 out
    (sleep 2; mv out/L1 dock) &
    cart prepare next.csv --wait 1m --classroom room --dock dock

**Right:** Bob gets a laptop. NOTES.md says that with too few laptops the roster's order decides, and
that students who haven't returned one go after the rest. Bob is ahead of Cy wherever Ann stands. He
does get one if both laptops are docked from the start, or if there's no `--wait` and L1 never comes.

**Seen:** `Ann  L1`, `Bob  -   no laptop is ready` and `Cy   L2`.

### For the owner to decide
Each of these was seen, and README.md or NOTES.md allows it or leaves it open.
- **Should `prepare` notice a lesson that changes while it runs, as `resume` does?** Delete a lesson
  during `prepare --wait`, and a laptop that was ready already is handed out with it, with no warning.
  The next laptop for that course, though healthy, ends as `failed 3 times`, and its student gets
  none. A lesson that's added meanwhile reaches no laptop, and the run exits with 0. A `resume` mends it.
- **Should a laptop that was handed out, and comes back with no ready mark, be queried?** Two that had
  lost their marks were mounted under each other's names. Ann's work was stored as Bob's and handed out
  to him, and the reverse, with exit 0. Mounting a spare as Bob's L1 also takes his work off "Work still
  uncollected". So does enrolling his retired laptop when it has been wiped but has a `lost+found`.
- **Should `enroll` take an empty folder for a retired laptop that was cleared?** Enroll it before it's
  mounted, and the bare mount point is loaded. The handout says `Cy  L2`, with exit 0, though the real
  L2 is blank and Cy's files are on the teacher's computer.
- **Should a docked laptop whose `.cart` is gone be kept on trust?** `resume` takes it to be out of the
  dock, so it handed one out uninspected, with a stray file on it, and exited with 0.
- **Should `resume` guard against being run after a class?** Bob's used laptop, out of the dock, was
  handed out again, and the handout listed no uncollected work.
- **Is `stopped before it was done` the right reason** for a docked laptop whose lesson changed during
  a `resume`? Nothing was stopped, and it's only out of date.
