// Decides which students take part in the matching. With too few laptops, the roster's order does.
part of schedule

// Returns the students who could be given a laptop now, and no more of them than there are laptops.
fn Schedule.waiting_students(self) -> List<Student> {
  claim every student in result { @students.has(student) }

  laptops = @slots.count(slot => @is_usable(slot))
  queue = @students_with_a_turn(@students_in_order(), laptops)
  placed = queue.filter(student => @takes_a_place(student.name))

  // A student isn't given an old copy of their folder while newer work may yet be collected.
  placed.first_items(laptops).filter(student => not @has_work_that_may_arrive(student.name))
}

// The roster's order holds, except that students who haven't returned a laptop go after the rest.
// Last of all go those with a setback, which is a laptop that was given up on as it was being
// loaded for them. Theirs may be a folder that no laptop can take.
fn Schedule.students_in_order(self) -> List<Student> {
  @students
    .filter(student => @needs_laptop(student.name))
    .sorted_by(
      student => (@setbacks.get(student.name) else 0, @has_work_that_wont_arrive(student.name))
    )
}

// A student with a setback only gets a laptop that's left over once everyone ahead has been
// counted, even those who can't be given one yet.
fn Schedule.students_with_a_turn(self, queue: [Student], laptops: Size) -> List<Student> {
  claim every student in result { queue.has(student) }

  first = queue.first_items(laptops)
  first + queue[first.size..].filter(student => not @setbacks.has(student.name))
}

// A laptop that may still arrive counts as usable, so its student has to count as well. But none is
// held back for a student whose work is on a docked laptop that's failing or slow.
fn Schedule.takes_a_place(self, name: Name) -> Bool {
  @has_work_that_may_arrive(name) or not @has_work_being_collected(name)
}

// This and the next two say where a student's uncollected work is. It may be in several places.
fn Schedule.has_work_that_may_arrive(self, name: Name) -> Bool {
  @slots.any(slot => slot.uncollected == name and @may_still_arrive(slot))
}

fn Schedule.has_work_that_wont_arrive(self, name: Name) -> Bool {
  @slots.any(slot => {
    slot.uncollected == name
      and not slot.is_docked
      and slot.phase is :to_clear
      and not @may_still_arrive(slot)
  })
}

// In a resumed run, their load would have to wait for the rest of a slow clearing too.
fn Schedule.has_work_being_collected(self, name: Name) -> Bool {
  @slots.any(slot => slot.uncollected == name and slot.is_being_cleared())
    or @slots.any(slot => @is_resumed and slot.is_clearing_for(name) and @holdup.is_slow(slot))
}
