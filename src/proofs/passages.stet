// The lemmas that take passages from unions of runs to counts of hits.

part of passages

spec fn hold_their_hits(alone: [Passage], credited: [Credit]) -> Bool {
  alone.size == credited.size and every i in 0..alone.size {
    holds(alone[i], credited[i]) and credited[i].hit.start < credited[i].hit.end
  }
}

proof fn counts_each_hit_once(found: [Passage], alone: [Passage], credited: [Credit], to: Int) {
  require can_join(alone), hold_their_hits(alone, credited), are_apart(found), 0 <= to <= alone.size
  require are_unions(found, alone, to)
  claim every passage in found {
    passage.section.start <= passage.start < passage.end <= passage.section.end
      and any credit in credited[..to] { holds(passage, credit) }
  }

  claim every credit in credited[..to] {
    any passage in found { holds(passage, credit) }
  }

  claim every passage in found {
    passage.hits == credited[..to].count(credit => holds(passage, credit))
  }

  claim found.sum(passage => passage.hits) == to
  decreases found.size

  if found.last() is some(last) {
    rest = found[..found.size - 1]
    from = to - last.hits
    counts_each_hit_once(rest, alone, credited, from)
    prove credited[..to] == credited[..from] + credited[from..to]
    prove every credit in credited[from..to] { holds(last, credit) }
    prove every credit in credited[..from] { credit.hit.end <= last.start }
    prove credited[..from].count(credit => holds(last, credit)) == 0
    prove credited[from..to].count(credit => holds(last, credit)) == last.hits
  }
}

proof fn adds_up(id: u32, found: [Passage], alone: [Passage], credited: [Credit], to: Int) {
  require hold_their_hits(alone, credited), 0 <= to <= alone.size, are_unions(found, alone, to)
  claim hits_of(id, found) == credited[..to].count(credit => credit.section.component == id)
  decreases found.size

  if found.last() is some(last) {
    from = to - last.hits
    adds_up(id, found[..found.size - 1], alone, credited, from)
    prove credited[..to] == credited[..from] + credited[from..to]
  }
}
