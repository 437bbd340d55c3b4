// What the input says: the old requirements, how courses were reorganized, and what staff approved.
part equivalences

import ./admission { Admission }
import ./choices { Course }
import ./names { Names }
import ./requirements { Rule, Transfer }

pub data Requirement { course: Course, rule: Rule, wording: Text, line: Int }

// The retired courses together are equivalent to their replacements together.
pub data Change { retired: List<Course>, replacements: List<Course>, line: Int }

// An `approve` statement, in which staff give a course's lists themselves.
pub data Approval {
  course: Course,
  line: Int,
  waived: List<Course> = [],
  admission: Admission = :automatic([]),
}

pub type Source {
  pub names: Names,
  pub requirements: Map<Course, Requirement> = Map(),
  pub changes: List<Change> = [],
  pub safety: Map<Course, Int> = Map(),  // Each safety course, and the line that declares it.
  pub readonly approvals: Map<Course, Approval> = Map(),
}
  claim every course, approval in @approvals { approval.course == course }

pub fn Source.new() -> Source { Source { names: Names.new() } }

pub fn Source.add_approval(edit self, approval: Approval) { @approvals[approval.course] = approval }
