// Lays out the family tree of the laughs. Generations run from left to right, and each line of
// descent keeps to one lane, with the longest along the top.
import ./hall { Laugh }
import ./seating { Direction }

// A laugh's place in the tree. Its children are in order from top to bottom.
pub data Member {
  parent: Size?,
  generation: Size,
  lane: Size = 0,
  children: List<Size> = [],
  descendants: Size = 0,
  generations_below: Size = 0,
}

// The members are in the same order as the laughs.
pub type Family { pub readonly members: List<Member> }

// Each member is one of its parent's children, in the next generation.
spec fn hangs_from_parents(members: [Member]) -> Bool {
  every at, member in members {
    if member.parent is some(parent) {
      parent < at
        and members[parent].children.has(at)
        and member.generation == members[parent].generation + 1
    }
  }
}

// How many of the laughs before `end` were caused by `parent`, and so came after it.
spec fn child_count(laughs: [Laugh], parent: Int, end: Int) -> Int {
  if end <= parent + 1 or end <= 0 or end > laughs.size { return 0 }
  child_count(laughs, parent, end - 1) + if laughs[end - 1].source == parent { 1 } else { 0 }
}

// `laughs` is a hall's record, in which each source comes before the laughs that it caused.
pub fn Family.new(laughs: [Laugh]) -> Family {
  // Every laugh is in the tree once, as a child of the laugh that caused it.
  claim result.members.size == laughs.size
  claim every at, laugh in laughs { result.members[at].parent == laugh.source }
  claim hangs_from_parents(result.members)
  claim every at, member in result.members {
    every child in member.children { child < laughs.size and laughs[child].source == at }
  }

  // No child is listed twice, which would count it twice among the descendants.
  claim every at, member in result.members {
    member.children.size == child_count(laughs, at, laughs.size)
  }

  var members = List<Member>()
  for index, laugh in laughs {
    // The tree is true of the laughs so far.
    invariant members.size == index and hangs_from_parents(members)

    // Each of them has been added to its parent's children just once.
    invariant every at, member in members { member.children.size == child_count(laughs, at, index) }

    if laugh.source is some(parent) {
      members[parent].children.push(index)
      members.push(Member { parent, generation: members[parent].generation + 1 })
    } else {
      members.push(Member { parent: none, generation: 0 })
    }
  }

  for index in reverse 0..members.size {
    children = members[index].children.sorted_by(child => -members[child].generations_below)
    members[index].descendants = children.sum(child => members[child].descendants + 1)
    if children.first() is some(heir) {
      members[index].generations_below = members[heir].generations_below + 1
    }

    members[index].children = children
  }

  var family = Family { members }
  var free_lanes: List<Size> = List.filled(family.generation_count(), 0)
  family.place(0, 0, edit free_lanes)
  family
}

// Puts a member in the highest lane that's free for the whole of its longest line of descent. Its
// first child then lands in the same lane, which is what keeps branches from crossing.
// `free_lanes` has, for each generation, the lane below all that are taken.
fn Family.place(edit self, index: Size, parent_lane: Size, edit free_lanes: List<Size>) {
  // Only lanes change.
  claim @members.size == (old @members).size
  claim every at, placed in @members {
    placed == Member { ..(old @members)[at], lane: placed.lane }
  }

  member = @members[index]
  var lane = parent_lane
  for generation in member.generation..=member.generation + member.generations_below {
    lane = max(lane, free_lanes[generation])
  }

  @members[index].lane = lane
  for child in member.children { @place(child, lane, edit free_lanes) }

  // The fork to a member's children hangs below it, so those lanes are taken too.
  lowest = member.children.last() else index
  free_lanes[member.generation] = @members[lowest].lane + 1
}

pub fn Family.generation_count(self) -> Size { @members[0].generations_below + 1 }

pub fn Family.lane_count(self) -> Size {
  (@members.map(member => member.lane).max() else panic("there's always a first laugh")) + 1
}

// A member and all of its ancestors.
pub fn Family.line_to(self, index: Size) -> Set<Size> {
  var line = Set<Size>(), next: Size? = index
  while next is some(ancestor) {
    line.add(ancestor)
    next = @members[ancestor].parent
  }

  line
}

// The parent is to the left and the first child to the right. Up and down stay in a generation.
pub fn Family.relative(self, index: Size, direction: Direction) -> Size? {
  member = @members[index]
  match direction {
    :left => member.parent
    :right => member.children.first()
    :up | :down => {
      cousins = List
        .filled_by(@members.size, other => other)
        .filter(other => @members[other].generation == member.generation)
        .sorted_by(other => @members[other].lane)
      position = cousins.find(index) else panic("a member is in its own generation")
      cousins.get(position + direction.rows)
    }
  }
}
