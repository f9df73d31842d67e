// Compares a document exactly with every member of a group, looking up each of its sequences once.
//
// An undo can't use profiles.stet. It compares every pair, even of texts that have little in
// common, and a profile is only short for a near copy. It also mustn't miss a resemblance, and
// counting the listed ones again wouldn't notice that, so these counts are proved.
import ../catalog { Id }
import ../choice { Candidate }
import ../similarity { Similarity }
import ../words { Words }

// If more than one member in this many has a sequence, adding flags is quicker than following a
// list.
const common_one_in = 4

// The members that have a sequence, as their positions or as a flag for each member.
type Membership = few(List<u32>) | many(List<Bool>)

spec fn Membership.times(self, at: Int) -> Int {
  match self {
    :few(positions) => positions.count(position => position == at)
    :many(flags) => Int(flags.get(at) == true)
  }
}

spec fn times_listed(memberships: Map<Str, Membership>, sequence: Str, at: Int) -> Int {
  if memberships.get(sequence) is some(found) { found.times(at) } else { 0 }
}

pub data Member { id: Id, words: Words }

spec fn lists_all(memberships: Map<Str, Membership>, members: [Member]) -> Bool {
  every at, member in members {
    member.words.sequences() returns _ and every sequence: Text {
      times_listed(memberships, sequence, at) == Int(member.words.sequences().has(sequence))
    }
  }
}

pub type Group {
  pub readonly members: [Member],
  memberships: Map<Str, Membership>,
  sizes: List<Size>,              // How many different sequences each member has.
  wordings: Set<Str>,             // The members' different texts.
  wording_positions: List<Int?>,  // Which of those each member has.
}
  claim lists_all(@memberships, @members)
  claim every at, member in @members {
    member.words.sequences() returns _ and @sizes.get(at) == Set.of(member.words.sequences()).size
  }
  claim @wording_positions.size == @members.size and every at, member in @members {
    @wordings.has(member.words.whole())
      and @wording_positions[at] == @wordings.position(member.words.whole())
  }

pub fn Group.of(members: [Member]) -> Group {
  claim identical(result.members, members)

  wordings = Set.of(members.map(member => member.words.whole()))
  Group {
    members,
    memberships: find_memberships(members),
    sizes: members.map(member => Size(Set.of(member.words.sequences()).size)),
    wordings,
    wording_positions: members.map(member => wordings.position(member.words.whole())),
  }
}

fn find_memberships(members: [Member]) -> Map<Str, Membership> {
  claim lists_all(result, members)

  var memberships = Map<Str, Membership>()
  for at, member in members {
    // The members so far are listed under just their own sequences, and the rest under none.
    invariant lists_all(memberships, members[..at])
    invariant every later in at..members.size {
      every sequence: Text { times_listed(memberships, sequence, later) == 0 }
    }

    add_member(edit memberships, u32(at), Set.of(member.words.sequences()), members.size)
  }

  memberships
}

fn add_member(
  edit memberships: Map<Str, Membership>,
  at: u32,
  sequences: Set<Str>,
  group_size: Size,
) {
  from sequences

  proved require at < group_size
    and every sequence: Text { times_listed(memberships, sequence, at) == 0 }
  claim every other in 0..group_size {
    every sequence: Text {
      if times_listed(old memberships, sequence, other) <= 1 {
        times_listed(memberships, sequence, other)
          == times_listed(old memberships, sequence, other)
            + Int(other == at and sequences.has(sequence))
      }
    }
  }

  for own in sequences {
    invariant every other in 0..group_size {
      every sequence: Text {
        if times_listed(old memberships, sequence, other) <= 1 {
          times_listed(memberships, sequence, other)
            == times_listed(old memberships, sequence, other)
              + Int(other == at and sequences.has(sequence) and not _rest.has(sequence))
        }
      }
    }

    memberships.get_or_insert(own, :few([])).add(at, group_size)
  }
}

fn Membership.add(edit self, at: u32, group_size: Size) {
  claim every other in 0..group_size {
    if (old self).times(Int(at)) == 0 and (old self).times(other) <= 1 {
      @times(other) == (old self).times(other) + Int(other == at)
    }
  }

  match edit self {
    :many(flags) => flags[Int(at)] = true
    :few(positions) => {
      positions.push(at)
      if positions.size * common_one_in > group_size {
        self = :many(List.filled_by(group_size, other => positions.has(u32(other))))
      }
    }
  }
}

// Returns how each member compares with `ours`.
pub fn Group.compare(self, ours: Words) -> List<Candidate> {
  claim result.size == @members.size and every at, member in @members {
    result[at].id == member.id and result[at].is_exact(ours, member.words)
  }

  sequences = Set.of(ours.sequences())
  shared = @count_shared(sequences)
  prove every member in @members {
    (ours.whole() == member.words.whole()) == ours.is_same_as(member.words)
  }

  wording = @wordings.position(ours.whole())
  List.filled_by(@members.size, at => Candidate {
    id: @members[at].id,
    similarity: Similarity { shared: shared[at], total: sequences.size + @sizes[at] - shared[at] },
    is_identical: @wording_positions[at] == wording,
  })
}

// Returns how many of the sequences each member has.
fn Group.count_shared(self, sequences: Set<Str>) -> List<u32> {
  claim result.size == @members.size and every at, member in @members {
    result[at] == sequences.count(sequence => member.words.sequences().has(sequence))
  }

  var shared = List.filled(@members.size, u32(0))
  all = sequences.keys()
  for done, own in all {
    invariant shared.size == @members.size and every at, member in @members {
      shared[at] == all[..done].count(sequence => member.words.sequences().has(sequence))
    }

    if @memberships.get(own) is some(found) { found.count_in(edit shared) }
  }

  shared
}

simd fn Membership.count_in(self, edit counts: [u32]) {
  claim counts.size == old counts.size
  claim every at, before in old counts { counts[at] == before + @times(at) }

  match self {
    :few(positions) => for at in positions { counts[Int(at)] += 1 }
    :many(flags) => for at, flag in flags { counts[at] += u32(Int(flag)) }
  }
}
