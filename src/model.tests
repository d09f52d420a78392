// Random plans for tests, as plain data that shares no code with the program.
import random
import ./reed_solomon { encode }

// Each data block's contents are a different byte, so no wrong step comes out right by chance.
pub data Block { label: Text, contents: u64 }

pub data ParityLine { parities: List<Text>, members: List<Text> }

// The slots go from top to bottom, and none is a blank cell. The last one is never blank.
pub data Drive { machine: Text, name: Text, slots: List<Text?> = [] }

pub data Model {
  blocks: List<Block> = [],
  groups: List<ParityLine> = [],
  drives: List<Drive> = [],
  files: Map<Text, List<Text>> = Map(),
  block_gigabytes: Int? = none,
}

pub fn Drive.title(self) -> Text { "{@machine}:{@name}" }

pub fn Drive.labels(self) -> List<Text> { @slots.filter_map(slot => slot) }

pub fn Model.parities(self) -> List<Text> { @groups.flat_map(group => group.parities) }

pub fn Model.height(self) -> Int { @drives.map(drive => drive.slots.size).max() else 0 }

// Each copy of a block and its drive, row by row.
pub fn Model.copies(self) -> List<(Text, Drive)> {
  var copies = List<(Text, Drive)>()
  for row in 0..@height() {
    for drive in @drives {
      if drive.slots.get(row) is some(some(label)) { copies.push((label, drive)) }
    }
  }

  copies
}

const machine_names: List<Text> = [
  "attic", "Attic", "old pc", "DS920+", "書斎", "büro", "nas-2", "DS920+-main", "a=+b",
]

const disk_names: List<Text> = ["sda", "sdb", "1", "bay 2", "箱", "EVO+-2", "x-+y"]
const data_labels: List<Text> = ["A", "a", "A1", "A10", "7", "tax-2", "a_b.c", "写真", "é"]
const file_names: List<Text> = ["photos", "Photos", "tax returns", "tape #2", "été"]

pub fn random_model(edit rng: random.Rng) -> Model {
  var model = Model {}
  for byte, label in pick_some(edit rng, data_labels, 7) {
    model.blocks.push(Block { label, contents: 1 << (8 * byte) })
  }

  // So a block may be in no file, or in several.
  for name in rng.sample(file_names, rng.below(4)) {
    model.files[name] = pick_some(edit rng, model.blocks, 3).map(block => block.label)
  }

  most_parities = pick(edit rng, [1, 2, 4])
  for number in 0..rng.below(7) {
    var members = pick_some(edit rng, model.blocks, 3 + most_parities)
    if number > 0 and rng.chance(0.15) {
      repeated = pick(edit rng, model.groups).members
      members = model.blocks.filter(block => repeated.has(block.label))
      rng.shuffle(edit members)
    }

    parities =
      pick_some(edit rng, ["P", "Q", "R", "S"], most_parities).map(name => "{name}{number}")
    for at, label in parities {
      model.blocks.push(Block {
        label,
        contents: encode(at, members.map(member => member.contents)),
      })
    }

    model.groups.push(ParityLine { parities, members: members.map(member => member.label) })
  }

  for machine in pick_some(edit rng, machine_names, 4) {
    for name in pick_some(edit rng, disk_names, 3) { model.drives.push(Drive { machine, name }) }
  }

  var stored = copy model.blocks
  for _ in 0..rng.below(6) { stored.push(pick(edit rng, model.blocks)) }
  rng.shuffle(edit stored)
  for block in stored {
    edit drive = model.drives[rng.below(model.drives.size)]
    while rng.chance(0.2) { drive.slots.push(none) }
    drive.slots.push(block.label)
  }

  if rng.chance(0.5) { model.block_gigabytes = rng.between(1, 900) }
  model
}

pub fn pick<T: Copy>(edit rng: random.Rng, from: [T]) -> T { from[rng.below(from.size)] }

fn pick_some<T: Copy>(edit rng: random.Rng, from: [T], at_most: Int) -> List<T> {
  var shuffled = copy from
  rng.shuffle(edit shuffled)
  shuffled.truncate(1 + rng.below(at_most))
  shuffled
}

// How many columns a character takes. Japanese is the only wide script that these plans use.
pub fn width_of(char: Char) -> Int {
  if char is '\u{4e00}'..='\u{9fff}' { 2 } else { 1 }
}
