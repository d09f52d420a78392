// Where every block is stored, and which parity groups it belongs to.

// A block's name. Cells that have the same label are copies of one block.
pub type Label = Text

pub data Disk { machine: Text, name: Text }

pub fn Disk.full_name(self) -> Text { "{@machine}:{@name}" }

// One copy of a block, on one disk.
pub data Cell { disk: Disk, label: Label }

// A parity block and the blocks that it covers. Any one of them follows from all the others.
pub data Group { parity: Label, members: List<Label> }

pub fn Group.has(self, label: Label) -> Bool { @parity == label or @members.has(label) }

pub fn Group.labels(self) -> List<Label> { @members + [@parity] }

pub type Layout {
  pub readonly disks: List<Disk>,
  pub readonly cells: List<Cell>,
  pub readonly groups: List<Group>,
}

pub fn Layout.new(
  take disks: List<Disk>,
  take cells: List<Cell>,
  take groups: List<Group>,
) -> Layout {
  claim result.disks == old disks and result.cells == old cells and result.groups == old groups

  Layout { disks, cells, groups }
}

pub spec fn Layout.is_data(self, label: Label) -> Bool {
  @cells.any(cell => cell.label == label) and not @groups.any(group => group.parity == label)
}

// The size of this set is the usable space, in blocks.
pub fn Layout.data_blocks(self) -> Set<Label> {
  claim every label: Label { result.has(label) == @is_data(label) }

  drawn = Set.of(@cells.map(cell => cell.label))
  drawn.difference(Set.of(@groups.map(group => group.parity)))
}
