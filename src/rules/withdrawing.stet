// A withdrawn test joins no group, whatever its sizes and the limits are, until it's filed by hand.
// No flag says so. It's withdrawn if it's kept out of all of its problem's groups, so whenever a
// test gets other groups, a withdrawal has to be carried over to those.
part of filing

pub fn Test.is_withdrawn(self, groups: [Group]) -> Bool {
  claim result == every group in groups { @kept_out_of.has(group.name) }

  groups.all(group => @kept_out_of.has(group.name))
}

pub fn Test.withdraw(edit self, groups: [Group]) { @kept_out_of = names_of(groups) }

// Its problem's groups are being replaced.
pub fn Test.regroup(edit self, was: [Group], now: [Group]) {
  if @is_withdrawn(was) { return @withdraw(now) }

  // A later group that reuses a name shouldn't inherit what was kept out of the earlier one.
  @kept_out_of.retain(name => now.any(group => group.name == name))
}

// A merge only needs the groups for the sake of withdrawn tests. The source's say whether a test is
// withdrawn, and ours say what it then has to be kept out of.
pub data BothGroups { ours: [Group], theirs: [Group] }

// A merge is adding it to our problem. The source's groups don't come along, so nor does its
// filing, unless it's withdrawn.
pub fn Test.bring_over(edit self, groups: BothGroups) {
  if @is_withdrawn(groups.theirs) { @withdraw(groups.ours) } else { @kept_out_of = [] }
}
