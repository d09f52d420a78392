// Where every block is stored, and which parity groups it belongs to.

// A block's name. Cells that have the same label are copies of one block.
pub type Label = Text

pub data Disk { machine: Text, name: Text }

pub fn Disk.full_name(self) -> Text { "{@machine}:{@name}" }

// One copy of a block, on one disk.
pub data Cell { disk: Disk, label: Label }

// Parity blocks and the members that they cover. As in Reed-Solomon, each parity block can stand in
// for any one member.
pub data Group { parities: List<Label>, members: List<Label> }

pub fn Group.has(self, label: Label) -> Bool { @parities.has(label) or @members.has(label) }

pub fn Group.labels(self) -> List<Label> { @members + @parities }

// Whether no block is in the group twice, as a member or as parity.
pub spec fn Group.has_no_repeats(self) -> Bool {
  @members.all_distinct(label => label)
    and @parities.all_distinct(label => label)
    and every member in @members { not @parities.has(member) }
}

// Whether no block is the parity of two groups.
pub spec fn share_no_parity(groups: [Group]) -> Bool {
  every at, group in groups {
    every earlier in groups[..at] {
      every parity in group.parities { not earlier.parities.has(parity) }
    }
  }
}

// Whether the disks differ, each block is on one of them, and each group is made of drawn blocks
// and has parity of its own.
pub spec fn is_well_formed(disks: [Disk], cells: [Cell], groups: [Group]) -> Bool {
  disks.all_distinct(disk => disk)
    and (every cell in cells { disks.has(cell.disk) })
    and share_no_parity(groups)
    and every group in groups {
      not group.parities.is_empty() and group.has_no_repeats() and every label: Label {
        if group.has(label) { cells.any(cell => cell.label == label) }
      }
    }
}

pub type Layout {
  pub readonly disks: List<Disk>,
  pub readonly cells: List<Cell>,
  pub readonly groups: List<Group>,
  cells_by_label: Index,
  groups_by_label: Index,
}
  claim is_well_formed(@disks, @cells, @groups)
  claim every label: Label, at: Size {
    @cells_by_label.positions(label).has(at) == (at < @cells.size and @cells[at].label == label)
  }
  claim every label: Label, at: Size {
    @groups_by_label.positions(label).has(at) == (at < @groups.size and @groups[at].has(label))
  }

pub fn Layout.new(
  take disks: List<Disk>,
  take cells: List<Cell>,
  take groups: List<Group>,
) -> Layout {
  proved require is_well_formed(disks, cells, groups)
  claim result.disks == old disks and result.cells == old cells and result.groups == old groups

  var cells_by_label = Index {}, groups_by_label = Index {}
  for at, cell in cells { cells_by_label.add([cell.label], at) }
  for at, group in groups { groups_by_label.add(group.labels(), at) }

  Layout { disks, cells, groups, cells_by_label, groups_by_label }
}

// Returns positions in `cells`.
pub fn Layout.copies_of(self, label: Label) -> [Size] { @cells_by_label.positions(label) }

// Returns positions in `groups`.
pub fn Layout.groups_with(self, label: Label) -> [Size] { @groups_by_label.positions(label) }

pub spec fn Layout.is_data(self, label: Label) -> Bool {
  @cells.any(cell => cell.label == label) and not @groups.any(group => group.parities.has(label))
}

// The size of this set is the usable space, in blocks.
pub fn Layout.data_blocks(self) -> Set<Label> {
  claim every label: Label { result.has(label) == @is_data(label) }

  drawn = Set.of(@cells.map(cell => cell.label))
  drawn.difference(Set.of(@groups.flat_map(group => group.parities)))
}

type Index { by_label: Map<Label, List<Size>> = Map() }

fn Index.positions(self, label: Label) -> [Size] {
  if @by_label.get(label) is some(found) { found[..] } else { [] }
}

fn Index.add(edit self, labels: [Label], position: Size) {
  claim every label: Label, at: Size {
    @positions(label).has(at)
      == ((old self).positions(label).has(at) or (labels.has(label) and at == position))
  }

  for label in labels { @by_label.get_or_insert(label, []).push(position) }
}
