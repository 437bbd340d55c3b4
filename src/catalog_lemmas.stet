// The lemmas that prove the catalog's claims.
part of catalog

proof fn flagging_is_harmless(entry: Entry, unflagged: Entry, source: Source, setting: Setting) {
  require is_same_or_flagged(entry, unflagged), is_sound(unflagged, source, setting)
  claim is_sound(entry, source, setting)
}

proof fn one_generation_back(
  generation: [Course],
  previous: [Course],
  earlier: Course,
  source: Source,
  avoids_requirements: Bool,
) {
  require every course in generation {
    not (avoids_requirements and source.requirements.has(course))
  }

  require every between: Course {
    previous.has(between) == any course in generation { source.replaces(course, between) }
  }

  claim (any course in generation { descends(course, earlier, source, avoids_requirements) })
    == (generation.has(earlier)
      or any between in previous { descends(between, earlier, source, avoids_requirements) })

  prove every course in generation {
    descends(course, earlier, source, avoids_requirements)
      == (course == earlier or any between in previous {
        source.replaces(course, between) and descends(between, earlier, source, avoids_requirements)
      })
  } by {
    one_change_back(course, earlier, source, avoids_requirements)
  }
}

// A course leads back to itself, and to whatever the courses that it replaced lead back to.
proof fn one_change_back(
  course: Course,
  earlier: Course,
  source: Source,
  avoids_requirements: Bool,
) {
  require not (avoids_requirements and source.requirements.has(course))
  claim descends(course, earlier, source, avoids_requirements)
    == (course == earlier or any between: Course {
      source.replaces(course, between) and descends(between, earlier, source, avoids_requirements)
    })

  prove if course == earlier {
    leads_back(course, earlier, source, Steps { count: 0 }.count, avoids_requirements)
  }

  prove every between: Course {
    every steps: Steps {
      if source.replaces(course, between)
          and leads_back(between, earlier, source, steps.count, avoids_requirements) {
        descends(course, earlier, source, avoids_requirements)
      }
    }
  } by {
    one_more = Steps { count: max(steps.count, 0) + 1 }
    prove leads_back(course, earlier, source, one_more.count, avoids_requirements)
  }
}
