# Notes

## Open questions about the spec
- **How does a laptop reach the teacher's computer?** The spec doesn't say. We take it that a docked
  laptop is mounted as a folder named after it, and that this folder is all that a student can write to.
- **Are "personal files" thrown away?** We can't tell them from work that was saved in the wrong place,
  so they're stored for the teacher like work, but never loaded onto a laptop again.
- **Is a lesson approved for everyone, or for a course?** We take the stricter reading: a student may
  only have the lessons of the courses that the roster gives them.

## Rules that must always hold
1. A student's work is erased only after a stored copy matches it byte for byte.
2. No laptop is marked ready while it holds another student's files or unapproved lessons.
3. When two versions of an assignment have diverged, both are kept. Stored work is never overwritten.
4. No student is given two laptops, and no laptop is given to two students.
5. An unreliable laptop gets a limited number of retries, and doesn't hold up the rest.
6. No more laptops are worked on at once than the dock has connections.
7. The handout names everyone whose work is still uncollected.
