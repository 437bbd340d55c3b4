// What follows from the input's equivalences: which courses give credit for which, which are still
// offered, and which replaced which.
part of source

// An equivalence gives credit in both directions.
pub fn Source.transfers(self) -> List<Transfer> {
  claim every change in @changes {
    gives_credit(result, change.retired, change.replacements)
      and gives_credit(result, change.replacements, change.retired)
  }

  // Nothing else gives credit.
  claim every transfer in result {
    any change in @changes {
      (transfer.needs == change.retired and change.replacements.has(transfer.gives))
        or (transfer.needs == change.replacements and change.retired.has(transfer.gives))
    }
  }

  @changes.flat_map(change => {
    change.retired.map(gives => Transfer { needs: change.replacements, gives })
      + change.replacements.map(gives => Transfer { needs: change.retired, gives })
  })
}

spec fn gives_credit(transfers: [Transfer], from: [Course], to: [Course]) -> Bool {
  every course in to {
    any transfer in transfers { transfer.needs == from and transfer.gives == course }
  }
}

// The course is still offered, and so is open to a new student.
pub spec fn Source.is_current(self, course: Course) -> Bool {
  course < @names.count() and every change in @changes { not change.retired.has(course) }
}

pub fn Source.current_courses(self) -> Set<Course> {
  claim every course: Course { result.has(course) == @is_current(course) }

  Set.of(@courses_other_than(@changes.flat_map(change => change.retired)))
}

pub fn Source.unchanged_courses(self) -> List<Course> {
  @courses_other_than(@changes.flat_map(change => change.retired + change.replacements))
}

fn Source.courses_other_than(self, excluded: [Course]) -> List<Course> {
  lookup = Set.of(excluded)
  List<Course>.filled_by(@names.count(), course => course).filter(course => not lookup.has(course))
}

pub spec fn Source.replaces(self, course: Course, earlier: Course) -> Bool {
  any change in @changes {
    change.retired.has(earlier) and change.replacements.has(course)
  }
}

pub fn Source.predecessors(self, course: Course) -> List<Course> {
  claim every earlier: Course { result.has(earlier) == @replaces(course, earlier) }

  @changes.filter(change => change.replacements.has(course)).flat_map(change => change.retired)
}
