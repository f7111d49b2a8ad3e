// Grows a codebook by splitting the worst-served group of blocks, again and again.
//
// Training only decides how good the pictures look. None of the rules about the packed file rests
// on it, except that it keeps the fixed entries and stays within its limit, which is proved.

import parallel
import ./blocks { Block }
import ./folded { Average, Fit, Folded }
import ./format { Style }
import ./search

const rounds_per_split = 3
const max_refinements = 12

// A split has to take a 64th of the members off any group that has more than a few.
const few_members = 256
const least_part = 64

pub data Sample<rows> { block: Folded<rows>, uses: Size }

// The error is the sum of squared differences over every use of every block.
pub data Trained {
  entries: List<List<u8>>,
  fixed_count: Size,  // This many entries at the start are never changed or removed.
  error: Int,
}

// An entry, and the samples that it serves.
type Group {
  entry: List<u8>,
  is_fixed: Bool,  // The entry is the logo's or is shared, so this group doesn't own or move it.
  members: List<u32> = [],
  error: Int = 0,
  worst: u32 = 0,         // This is the member that adds most to the error.
  center: List<u8> = [],  // This is the members' average, with their flips and shifts undone.
}

pub fn samples_of<rows>(all: [Block]) -> List<Sample<rows>> {
  parallel.map(all, block => Sample { block: folded.fold<rows>(block.pixels), uses: block.uses })
}

// Returns a codebook of at most `limit` entries, which starts with the fixed ones.
pub fn grow<rows>(
  samples: [Sample<rows>],
  fixed: [List<u8>],
  limit: Size,
  style: Style,
) -> Trained {
  require not samples.is_empty(), 1 <= limit, fixed.size <= limit
  claim result.entries.size <= limit
  claim result.fixed_count == fixed.size and fixed.is_prefix_of(result.entries)

  first = if fixed.is_empty() { [List.filled(style.entry_size(), u8(128))] } else { copy fixed }
  split_until(samples, regroup(samples, first, fixed.size, style), fixed, limit, style)
}

// A split only divides one group, so some blocks end up nearer to another group's entry. This moves
// them there, centers the entries again, and reuses any entry that's left idle, for as long as it
// pays.
pub fn refine<rows>(
  samples: [Sample<rows>],
  take codebook: Trained,
  limit: Size,
  style: Style,
) -> Trained {
  require codebook.fixed_count <= codebook.entries.size <= limit
  spec fixed = (old codebook).entries[..(old codebook).fixed_count]
  claim result.entries.size <= limit
  claim result.fixed_count == fixed.size and fixed.is_prefix_of(result.entries)

  for _ in 0..max_refinements {
    before = codebook.error
    groups = regroup(samples, codebook.entries, codebook.fixed_count, style)
    codebook = split_until(samples, groups, codebook.entries[..codebook.fixed_count], limit, style)
    if before - codebook.error <= before / 500 { break }
  }

  codebook
}

// Gives each sample to its closest entry, and moves each entry that's free to its group's center.
fn regroup<rows>(
  samples: [Sample<rows>],
  entries: [List<u8>],
  fixed_count: Size,
  style: Style,
) -> List<Group> {
  require fixed_count <= entries.size
  claim result.size <= entries.size and count_fixed(result) == fixed_count

  index = search.index(entries.map(entry => folded.fold<rows>(entry)), style)
  var members = List.filled(entries.size, List<u32>())
  for number, entry in parallel.map(samples, sample => index.closest(sample.block).entry) {
    members[entry].push(u32(number))
  }

  groups = parallel.filled_by(entries.size, i => {
    start = Group { entry: entries[i], is_fixed: i < fixed_count }
    settle(samples, members[i], [start], 2, style)
  })

  proof flattening_keeps_counts(groups, fixed_count)
  groups.flatten()
}

spec fn count_fixed(groups: [Group]) -> Int { groups.count(group => group.is_fixed) }

spec fn count_free(groups: [Group]) -> Int { groups.size - count_fixed(groups) }

proof fn flattening_keeps_counts(lists: [List<Group>], fixed_count: Int) {
  require fixed_count >= 0
  require every i, list in lists { list.size <= 1 and count_fixed(list) == Int(i < fixed_count) }
  decreases lists.size
  claim lists.flat_map(list => list).size <= lists.size
  claim count_fixed(lists.flat_map(list => list)) == min(fixed_count, lists.size)

  if lists.size > 0 {
    flattening_keeps_counts(lists[..lists.size - 1], fixed_count)
  }
}

fn split_until<rows>(
  samples: [Sample<rows>],
  take groups: List<Group>,
  fixed: [List<u8>],
  limit: Size,
  style: Style,
) -> Trained {
  proved require groups.size <= limit, count_fixed(groups) == fixed.size
  claim result.entries.size <= limit
  claim result.fixed_count == fixed.size and fixed.is_prefix_of(result.entries)

  var size = fixed.size + groups.count(group => not group.is_fixed)
  var heap = Heap.of(groups, is_worse)

  // Each split lowers the error, so this ends even when a split adds no entry.
  while size < limit {
    invariant size == fixed.size + count_free(heap.items()) and size <= limit

    if (heap.peek()?.error else 0) == 0 { break }
    worst = heap.pop(is_worse) else panic("it was just seen")
    if not worst.is_fixed { size -= 1 }
    parts = split(samples, worst, style)
    spec (others, all) = (heap.items(), parts)
    for i, part in take parts {
      invariant size == fixed.size + count_free(heap.items())
      invariant count_free(heap.items()) == count_free(others) + count_free(all[..i])

      if not part.is_fixed { size += 1 }
      heap.push(part, is_worse)
    }
  }

  var codebook = Trained { entries: copy fixed, fixed_count: fixed.size, error: 0 }
  spec last = heap.items()
  for i, group in take heap.into_list() {
    invariant codebook.entries.size == fixed.size + count_free(last[..i])

    codebook.error += group.error
    if not group.is_fixed { codebook.entries.push(group.entry) }
  }

  codebook
}

fn is_worse(first: Group, second: Group) -> Bool { first.error > second.error }

// Returns groups with the same members, less error, and at most one more entry.
fn split<rows>(samples: [Sample<rows>], group: Group, style: Style) -> List<Group> {
  claim count_free(result) <= 1 + Int(not group.is_fixed)

  // A split goes through every member. If it could peel off just a few, growing a codebook would
  // take as many passes over the artwork as it has entries.
  spec count = group.members.size
  claim has_at_most(result, max(few_members, count - count / least_part))

  halves = cut(samples, group, style)
  var parts = List<Group>()
  spec all = halves
  for i, half in take halves {
    invariant count_free(parts) == count_free(all[..i])

    if half.members.size <= most_after_split(group.members.size) {
      parts.push(half)
    } else {
      parts.append(share(samples, half, style))
    }
  }

  parts
}

fn most_after_split(members: Size) -> Size { max(few_members, members - members / least_part) }

spec fn has_at_most(groups: [Group], members: Int) -> Bool {
  every group in groups { group.members.size <= members }
}

// Puts the nearer and the further half of the members in two groups, which share the entry and so
// can't move it. If it was free, a third group with no members keeps it in the codebook.
fn share<rows>(samples: [Sample<rows>], group: Group, style: Style) -> List<Group> {
  claim count_free(result) == Int(not group.is_fixed)
  claim has_at_most(result, (group.members.size + 1) / 2)

  entry = folded.fold<rows>(group.entry)
  reach = entry.reach(style)
  var members = copy group.members
  members.sort_by_int(member => folded.fit(samples[member].block, entry, reach, style).error)
  middle = members.size / 2
  shared = [Group { entry: group.entry, is_fixed: true }]
  nearer = gather(samples, members[..middle], shared, style)
  further = gather(samples, members[middle..], shared, style)
  if group.is_fixed { nearer + further } else { nearer + further + [free(group.entry)] }
}

// Returns one or two groups with the same members and less error.
fn cut<rows>(samples: [Sample<rows>], group: Group, style: Style) -> List<Group> {
  claim result.size <= 2 and count_fixed(result) == Int(group.is_fixed)
  claim has_at_most(result, group.members.size)

  // Starting from the worst member and its reflection in the entry cuts the group through its
  // middle. The worst member and the entry itself would often peel off just that member.
  entry = folded.fold<rows>(group.entry)
  worst = samples[group.worst].block
  fit = folded.fit(worst, entry, folded.reach(style, entry.darkest, entry.brightest), style)
  var aligned = folded.empty_average<rows>()
  aligned.add(worst, fit, 1)
  toward = aligned.pixels(style)
  away = List.filled_by(toward.size, i => u8((2 * Int(group.entry[i]) - toward[i]).clamp(0, 255)))
  kept = Group { entry: group.entry, is_fixed: group.is_fixed }
  starts = [if group.is_fixed { kept } else { free(away) }, free(toward)]
  halves = settle(samples, group.members, starts, rounds_per_split, style)
  if total_error(halves) < group.error { return halves }

  // This can't fail to help, since the worst member is then drawn exactly and no other is worse
  // off.
  exact = folded.unfold<rows>((row, lane) => F64(worst.values[row][lane]))
  settle(samples, group.members, [kept, free(exact)], rounds_per_split, style)
}

fn free(take entry: List<u8>) -> Group { Group { entry, is_fixed: false } }

fn total_error(groups: [Group]) -> Int { groups.sum(group => group.error) }

// Runs rounds of k-means over some of the samples, and returns the best round's groups. Rounding
// and the limits on shifts mean that a center isn't always better than the entry that it replaces.
fn settle<rows>(
  samples: [Sample<rows>],
  members: [u32],
  starts: [Group],
  rounds: Size,
  style: Style,
) -> List<Group> {
  claim result.size <= starts.size and count_fixed(result) == count_fixed(starts)
  claim if has_at_most(starts, 0) { has_at_most(result, members.size) }

  var best = gather(samples, members, starts, style)
  for _ in 1..rounds {
    invariant best.size <= starts.size and count_fixed(best) == count_fixed(starts)

    if best.all(group => group.is_fixed or group.center == group.entry) { break }
    moved = best.map(group => Group {
      entry: if group.is_fixed { group.entry } else { group.center },
      is_fixed: group.is_fixed,
    })

    next = gather(samples, members, moved, style)
    if total_error(next) >= total_error(best) { break }
    best = next
  }

  best
}

// What `gather` keeps for a group while it works.
type Tally<rows> {
  entry: Folded<rows>,
  reach: folded.Reach,
  average: Average<rows>,
  worst_error: Int = -1,
}

// Shares the members among a few empty groups, and drops any group that's free and gets none.
simd fn gather<rows>(
  samples: [Sample<rows>],
  members: [u32],
  starts: [Group],
  style: Style,
) -> List<Group> {
  claim result.size <= starts.size and count_fixed(result) == count_fixed(starts)
  claim if has_at_most(starts, 0) { has_at_most(result, members.size) }

  var groups = copy starts
  var tallies = starts.map(group => {
    entry = folded.fold<rows>(group.entry)
    reach = folded.reach(style, entry.darkest, entry.brightest)
    Tally { entry, reach, average: folded.empty_average<rows>() }
  })

  for done, member in members {
    invariant if has_at_most(starts, 0) { has_at_most(groups, done) }

    sample = samples[member]
    var side = 0, fit = Fit { flip: 0, steps: 0, error: i32.max_value() }
    for i, tally in tallies {
      other = folded.fit(sample.block, tally.entry, tally.reach, style)
      if other.error < fit.error { (side, fit) = (i, other) }
    }

    edit group = groups[side]
    edit tally = tallies[side]
    error = Int(fit.error) * sample.uses
    group.members.push(member)
    group.error += error
    if error > tally.worst_error { (group.worst, tally.worst_error) = (member, error) }
    tally.average.add(sample.block, fit, sample.uses)
  }

  for i, tally in tallies {
    if groups[i].is_fixed or groups[i].members.is_empty() { continue }
    groups[i].center = tally.average.pixels(style)
  }

  groups.retain(group => group.is_fixed or not group.members.is_empty())
  groups
}
