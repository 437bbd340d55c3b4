// The terms that claims use for an admission. To them, the manual approval is an empty list, which
// nobody satisfies.
part of admission

// What's asked of a student who doesn't have the manual approval.
pub spec fn Admission.all_lists(self) -> [List<Choice>] {
  match self {
    :automatic(written) => written
    :held(written) => written + lists.nobody()
    :closed => lists.nobody()
  }
}

// The same lists, less a manual approval that follows others.
pub spec fn Admission.kept_lists(self) -> [List<Choice>] {
  match self {
    :automatic(written) | :held(written) => written
    :closed => lists.nobody()
  }
}

pub spec fn Admission.has_row(self, course: Course, row: Row) -> Bool {
  place = row.place
  place.course == course and place.list < @all_lists().size and match row.choice {
    :course(chosen) => @all_lists()[place.list]
      .has(Choice { course: chosen, minimum: place.minimum, is_concurrent: place.is_concurrent })
    :approval(opened) => @all_lists()[place.list].size == 0
      and place == Place { course: opened, list: place.list }
  }
}
