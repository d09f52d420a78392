// Makes random plans for tests.
import random
import ./model { Block, Drive, Model, ParityLine }
import ./reed_solomon { encode }

const machine_names: List<Text> = [
  "attic", "Attic", "old pc", "DS920+", "書斎", "büro", "nas-2", "DS920+-main", "a=+b",
]

const disk_names: List<Text> = ["sda", "sdb", "1", "bay 2", "箱", "EVO+-2", "x-+y"]
const data_labels: List<Text> = ["A", "a", "A1", "A10", "7", "tax-2", "a_b.c", "写真", "é"]
const file_names: List<Text> = ["photos", "Photos", "tax returns", "tape #2", "été"]

pub fn random_model(edit rng: random.Rng) -> Model {
  var model = Model {}
  for byte, label in pick_some(edit rng, data_labels, 7) {
    model.blocks.push(Block { label, contents: 1 << (8 * byte) })
  }

  // So a block may be in no file, or in several.
  for name in rng.sample(file_names, rng.below(4)) {
    model.files[name] = pick_some(edit rng, model.blocks, 3).map(block => block.label)
  }

  most_parities = pick(edit rng, [1, 2, 4])
  for number in 0..rng.below(7) {
    var members = pick_some(edit rng, model.blocks, 3 + most_parities)
    if number > 0 and rng.chance(0.15) {
      repeated = pick(edit rng, model.groups).members
      members = model.blocks.filter(block => repeated.has(block.label))
      rng.shuffle(edit members)
    }

    parities =
      pick_some(edit rng, ["P", "Q", "R", "S"], most_parities).map(name => "{name}{number}")
    for at, label in parities {
      model.blocks.push(Block {
        label,
        contents: encode(at, members.map(member => member.contents)),
      })
    }

    model.groups.push(ParityLine { parities, members: members.map(member => member.label) })
  }

  for machine in pick_some(edit rng, machine_names, 4) {
    for name in pick_some(edit rng, disk_names, 3) { model.drives.push(Drive { machine, name }) }
  }

  var stored = copy model.blocks
  for _ in 0..rng.below(6) { stored.push(pick(edit rng, model.blocks)) }
  rng.shuffle(edit stored)
  for block in stored {
    edit drive = model.drives[rng.below(model.drives.size)]
    while rng.chance(0.2) { drive.slots.push(none) }
    drive.slots.push(block.label)
  }

  if rng.chance(0.5) { model.block_gigabytes = rng.between(1, 900) }
  model
}

pub fn pick<T: Copy>(edit rng: random.Rng, from: [T]) -> T { from[rng.below(from.size)] }

fn pick_some<T: Copy>(edit rng: random.Rng, from: [T], at_most: Int) -> List<T> {
  var shuffled = copy from
  rng.shuffle(edit shuffled)
  shuffled.truncate(1 + rng.below(at_most))
  shuffled
}
