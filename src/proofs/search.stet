part of search

spec fn Plan.are_marked(self, ids: [Id], is_compared: [Bool]) -> Bool {
  every id in ids {
    @positions.get(id) is some(position) and is_compared.get(position) == true
  }
}

spec fn Plan.marks_agree(
  self,
  target: Target,
  is_compared: [Bool],
  candidates: [Candidate],
) -> Bool {
  every position, is_marked in is_compared {
    if is_marked {
      any found in candidates {
        @is_candidate(target, found.id) and @positions.get(found.id) == position
      }
    }
  }
}

spec fn is_joined(connected: graph.UnionFind, is_member: [Bool], ids: [Id]) -> Bool {
  every id in ids {
    is_member.get(id) == true and connected.smallest_in_set(id) == connected.smallest_in_set(ids[0])
  }
}

spec fn are_placed(
  connected: graph.UnionFind,
  is_member: [Bool],
  families: Map<Size, Family>,
  positions: [Size],
  end: Int,
) -> Bool {
  every id in 0..end {
    if is_member.get(id) == true {
      Size.of(connected.smallest_in_set(id)) is some(root)
        and families.get(root) is some(family)
        and is_placed(family.members, positions, id)
    }
  }
}
