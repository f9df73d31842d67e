// Finds each document's candidates, by joining its keys against the segments, and compares them.
part proofs/search

import cores
import graph
import parallel
import ./catalog { Catalog, Id }
import ./choice { Candidate, Choice }
import ./families { Family, Target }
import ./profiles { Profile }
import ./similarity { Threshold }
import ./store { Store, index_holds }

data Plan {
  buckets: List<List<Id>>,
  families: List<Family>,
  positions: List<Size>,  // By id, where a document is among its family's members.
}

// Returns the choice for each of `ids`, none of which may be withdrawn.
pub fn closest(index: Store, ids: [Id], threshold: Threshold) -> Map<Id, Choice> {
  claim if succeeds {
    every _, chosen in result { chosen.may_be_offered(index.catalog, threshold) }
  }

  plan = make_plan(index, ids)
  choices = cores.map(plan.families, family => plan.search_family(index, family, threshold))
  prove every pairs in choices {
    every pair in pairs { pair.1.may_be_offered(index.catalog, threshold) }
  }

  all = choices.flat_map(pairs => copy pairs)
  prove every pair in all { pair.1.may_be_offered(index.catalog, threshold) }
  Map.of_pairs(all)
}

fn make_plan(index: Store, ids: [Id]) -> Plan {
  keys_by_target = cores.map(ids, id => index.keys(id))
  keys = Set.of(keys_by_target.flat_map(own => copy own).sorted())
  targets = List.filled_by(ids.size, at => Target {
    id: ids[at],
    buckets: keys_by_target[at].map(
      key => Size(keys.position(key) else panic("each key was added"))
    ),
  })

  Plan.of(index.documents_by_key(keys.keys()), targets, index.catalog.documents.size)
}

spec fn is_placed(members: [Id], positions: [Size], id: Int) -> Bool {
  positions.get(id) is some(position) and members.get(position) == id
}

spec fn Plan.is_in_own_buckets(self, target: Target) -> Bool {
  every bucket in target.buckets { @buckets.get(bucket) is some(ids) and ids.has(target.id) }
}

spec fn Plan.has_candidates(self, family: Family, target: Target) -> Bool {
  every id: Id {
    if @is_candidate(target, id) { is_placed(family.members, @positions, id) }
  }
}

fn Plan.of(take buckets: List<List<Id>>, targets: [Target], document_count: Size) -> Plan {
  claim result.buckets == old buckets
  claim every target in targets {
    any family in result.families { family.targets.has(target) }
  }

  // A target that's in its own buckets has all its candidates in its family, each at its position.
  claim every family in result.families {
    every target in family.targets {
      if result.is_in_own_buckets(target) { result.has_candidates(family, target) }
    }
  }

  var connected = graph.UnionFind.new()
  var is_member = List.filled(document_count, false)
  for done, bucket in buckets {
    invariant every earlier in buckets[..done] { is_joined(connected, is_member, earlier) }

    for at, id in bucket {
      invariant every earlier in buckets[..done] { is_joined(connected, is_member, earlier) }
      invariant is_joined(connected, is_member, bucket[..at])

      _ = connected.union(bucket[0], id)
      is_member[id] = true
    }
  }

  spec sets = connected
  var families = Map<Size, Family>(), positions = List<Size>.filled(is_member.size, 0)
  for id in 0..is_member.size {
    invariant every n: Int { connected.smallest_in_set(n) == sets.smallest_in_set(n) }
    invariant are_placed(sets, is_member, families, positions, id)
    invariant every _, group in families { group.targets.is_empty() }

    if not is_member[id] { continue }
    edit family = families.get_or_insert(connected.find(id), Family {})
    positions[id] = family.members.size
    family.members.push(id)
  }

  for at, target in targets {
    invariant every n: Int { connected.smallest_in_set(n) == sets.smallest_in_set(n) }
    invariant are_placed(sets, is_member, families, positions, is_member.size)
    invariant every root, family in families {
      every own in family.targets { sets.smallest_in_set(own.id) == root }
    }

    invariant every earlier in targets[..at] {
      any _, family in families { family.targets.has(earlier) }
    }

    families[connected.find(target.id)].targets.push(target)
  }

  Plan { buckets, families: families.values(), positions }
}

fn Plan.search_family(
  self,
  index: Store,
  family: Family,
  threshold: Threshold,
) -> List<(Id, Choice)> {
  claim if succeeds {
    every pair in result { pair.1.may_be_offered(index.catalog, threshold) }
  }

  // At any threshold, an earlier copy in one of a target's buckets gets an identical text named.
  claim every texts: List<Text> {
    every at, target in family.targets {
      every id, document in index.catalog.documents {
        if succeeds
            and index_holds(texts)
            and @is_in_own_buckets(target)
            and @has_candidates(family, target)
            and id < target.id
            and document.status() != :withdrawn
            and @is_candidate(target, id)
            and families.are_copies(texts, target.id, id) {
          result[at].0 == target.id and result[at].1.names_a_copy()
        }
      }
    }
  }

  members = families.profile_members(index, family)

  parallel.map(
    family.targets,
    target => (target.id, @choose(index.catalog, target, members, threshold)),
  )
}

spec fn Plan.is_candidate(self, target: Target, id: Id) -> Bool {
  any bucket in target.buckets { @buckets.get(bucket) is some(ids) and ids.has(id) }
}

// Each of the target's candidates has a position of its own.
spec fn Plan.tells_apart(self, target: Target) -> Bool {
  every a: Id {
    every b: Id {
      if @is_candidate(target, a) and @is_candidate(target, b) and a != b {
        @positions.get(a) != @positions.get(b)
      }
    }
  }
}

spec fn Plan.has_same_profile(self, members: [Profile], target: Target, id: Id) -> Bool {
  @positions.get(target.id) is some(ours)
    and @positions.get(id) is some(theirs)
    and members.get(ours) is some(profile)
    and profile.is_whole()
    and members.get(theirs) == profile
}

fn Plan.choose(
  self,
  contents: Catalog,
  target: Target,
  members: [Profile],
  threshold: Threshold,
) -> Choice {
  claim result.may_be_offered(contents, threshold)

  // At any threshold, an earlier copy in one of the target's buckets gets an identical text named.
  claim every id: Id {
    if id < target.id
        and contents.documents.get(id) is some(document)
        and document.status() != :withdrawn
        and @tells_apart(target)
        and @is_candidate(target, id)
        and @has_same_profile(members, target, id) {
      result.names_a_copy()
    }
  }

  choice.choose(contents, target.id, @compare(target, members), threshold)
}

// Compares the target with each of its candidates, once. `members` are its family's profiles.
fn Plan.compare(self, target: Target, members: [Profile]) -> List<Candidate> {
  claim every id: Id {
    if @tells_apart(target) and @is_candidate(target, id) {
      any found in result { found.id == id }
    }
  }

  claim every found in result { @is_candidate(target, found.id) }
  claim every found in result {
    if @has_same_profile(members, target, found.id) {
      found.is_identical and found.similarity.shared == found.similarity.total
    }
  }

  ours = members[@positions[target.id]]
  var is_compared = List.filled(members.size, false), candidates = List<Candidate>()
  for done, bucket in target.buckets {
    invariant every earlier in target.buckets[..done] {
      earlier < @buckets.size and @are_marked(@buckets[earlier], is_compared)
    }

    for id in @buckets[bucket] {
      invariant @marks_agree(target, is_compared, candidates)

      position = @positions[id]
      if is_compared[position] { continue }
      is_compared[position] = true

      theirs = members[position]
      candidates.push(Candidate {
        id,
        similarity: ours.similarity(theirs),
        is_identical: ours.has_same_words(theirs),
      })
    }
  }

  candidates
}
