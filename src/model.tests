// A plan as plain data, for tests. It shares no code with the program.

// Each data block's contents are a different byte, so no wrong step comes out right by chance.
pub data Block { label: Text, contents: u64 }

pub data ParityLine { parities: List<Text>, members: List<Text> }

// The slots go from top to bottom, and none is a blank cell. The last one is never blank.
pub data Drive { machine: Text, name: Text, slots: List<Text?> = [] }

pub data Model {
  blocks: List<Block> = [],
  groups: List<ParityLine> = [],
  drives: List<Drive> = [],
  files: Map<Text, List<Text>> = Map(),
  block_gigabytes: Int? = none,
}

pub fn Drive.title(self) -> Text { "{@machine}:{@name}" }

pub fn Drive.labels(self) -> List<Text> { @slots.filter_map(slot => slot) }

pub fn Model.parities(self) -> List<Text> { @groups.flat_map(group => group.parities) }

pub fn Model.height(self) -> Int { @drives.map(drive => drive.slots.size).max() else 0 }

// Each copy of a block and its drive, row by row.
pub fn Model.copies(self) -> List<(Text, Drive)> {
  var copies = List<(Text, Drive)>()
  for row in 0..@height() {
    for drive in @drives {
      if drive.slots.get(row) is some(some(label)) { copies.push((label, drive)) }
    }
  }

  copies
}

// How many columns a character takes. Japanese is the only wide script that these plans use.
pub fn width_of(char: Char) -> Int {
  if char is '\u{4e00}'..='\u{9fff}' { 2 } else { 1 }
}
