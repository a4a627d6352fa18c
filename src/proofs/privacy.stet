// The steps which show that a listener's flags, reports and run-throughs stay the same.
part of privacy

fn viewer_in(db: State, user: User, id: Str) -> access.Viewer? {
  access.viewer_for(db, user, id, :open) catch _ { return none }
}

// The same reports can only be in order in one way.
proof fn one_order(a: [FiledReport], b: [FiledReport]) {
  require access.are_in_order(a) and access.are_in_order(b)
  require every filed in a {
    any other in b { identical(filed, other) }
  }

  require every filed in b {
    any other in a { identical(filed, other) }
  }

  claim identical(a, b)
}

// This is code and not a lemma, since a proof only knows that `listed` returns once it has run.
fn lists_alike(a: State, b: State, viewer: access.Viewer, filed: [FiledReport]) -> ProofOnly<Bool> {
  proved require identical(a.profiles, b.profiles)
  proved require every it in filed {
    a.judges_melody(viewer.reading_id, it.author_id)
      == b.judges_melody(viewer.reading_id, it.author_id)
  }

  claim result

  first = filed.map(it => reports.listed(a, viewer, it))
  second = filed.map(it => reports.listed(b, viewer, it))
  prove every i, it in filed {
    reports.listed(a, viewer, it) returns _ and identical(reports.listed(a, viewer, it), first[i])
  }

  prove every i, it in filed {
    reports.listed(b, viewer, it) returns _ and identical(reports.listed(b, viewer, it), second[i])
  }

  prove every i in 0..filed.size { identical(first[i], second[i]) }
  proof_only(identical(first, second))
}

fn links_alike(a: State, b: State, user: User, filed: [FiledReport]) -> ProofOnly<Bool> {
  proved require identical(a.profiles, b.profiles)
  claim result

  first = filed.filter_map(it => run_throughs.link_to(a, user, it))
  second = filed.filter_map(it => run_throughs.link_to(b, user, it))
  prove every it in filed {
    identical(run_throughs.link_to(a, user, it), run_throughs.link_to(b, user, it))
  }

  proof_only(identical(first, second))
}

fn places_alike(a: State, b: State, reading_id: Str, filed: [FiledReport]) -> ProofOnly<Bool> {
  proved require identical(a.profiles, b.profiles) and identical(a.run_throughs, b.run_throughs)
  proved require every it in filed {
    a.judges_melody(reading_id, it.author_id) == b.judges_melody(reading_id, it.author_id)
  }

  claim result

  first = filed.map(it => progress.placed(a, reading_id, it))
  second = filed.map(it => progress.placed(b, reading_id, it))
  prove every i in 0..filed.size { identical(first[i], second[i]) }
  proof_only(identical(first, second))
}
