// Carries out a report's printed steps on the model's blocks, with XOR and Reed-Solomon.
import ./model { Drive, Model }
import ./reed_solomon { decode, encode }

fn label_at(place: Str) -> Text { place.cut(' ').0 }

// Returns what a step writes to each target, given only the blocks that it reads.
fn carry_out(model: Model, verb: Str, targets: [Text], read_blocks: Map<Text, u64>) -> List<u64> {
  sources = read_blocks.keys()
  if verb == "copy" { return read_blocks.values() }

  parity = if verb == "recompute" { targets[0] } else { sources[sources.size - 1] }
  group =
    model.groups.first_where(each => each.parities.has(parity)) else panic("a step uses parity")
  expect sources.size == group.members.size
  if verb == "recompute" {
    position = group.parities.find(parity) else panic("this is its group")
    return [encode(position, group.members.map(member => read_blocks[member]))]
  }

  decode(
    group.members.map<u64?>(member => read_blocks.get(member)),
    group.parities.map<u64?>(block => read_blocks.get(block)),
  )
}

// Carries out a section's steps, and returns the places that they wrote, such as "A1 on attic:sda".
pub fn follow_steps(model: Model, dead: [Drive], printed: Str) -> List<Text> {
  contents = Map.of(model.blocks, block => (block.label, block.contents))
  var stored = Map<Text, u64>(), written = List<Text>()
  for drive in model.drives.filter(drive => not dead.has(drive)) {
    for label in drive.labels() { stored["{label} on {drive.title()}"] = contents[label] }
  }

  for line in printed.lines() {
    (action, some(sources)) = line.cut_text(" from ") else continue
    words = action.words().list()
    places = words[2..].join(" ").split_text(", ").map(place => "{place}")
    var read_blocks = Map<Text, u64>()
    for source in sources.split_text(" + ") {
      expect stored.has(source) and not read_blocks.has(label_at(source))
      read_blocks[label_at(source)] = stored[source]
    }

    targets = places.map(place => label_at(place))
    rebuilt = carry_out(model, words[1], targets, read_blocks)
    expect rebuilt == targets.map(label => contents[label])
    for at, place in places { stored[place] = rebuilt[at] }
    written.append(places)
  }

  written
}
