// Short ways for tests to write layouts and steps.
import ./layout { Cell, Disk, Group, Layout }
import ./rebuild { Step }

// A disk is written as "attic:sda A B", with its blocks after its name. A group is written as
// "P A B", with its parity first, or as "P,Q A B" if it has several parity blocks.
pub fn layout_of(disk_lines: [Str], group_lines: [Str]) -> Layout {
  var disks = List<Disk>(), cells = List<Cell>()
  for line in disk_lines {
    words = words_of(line)
    disk = disk_named(words[0])
    disks.push(disk)
    for label in words[1..] { cells.push(Cell { disk, label }) }
  }

  groups = group_lines.map(line => {
    words = words_of(line)
    Group { parities: words_of(words[0].replace(",", " ")), members: words[1..] }
  })

  Layout.new(disks, cells, groups)
}

pub fn disk_named(full_name: Str) -> Disk {
  (machine, some(name)) = full_name.cut(':') else panic("a disk is written as machine:name")
  Disk { machine, name }
}

fn words_of(line: Str) -> List<Text> { line.words().map(word => "{word}") }

// Writes each step as its targets and its sources, as in "A<B+P C,D<Q+R".
pub fn steps_text(layout: Layout, steps: [Step]) -> Text {
  written = steps.map(step => {
    targets = step.targets.map(cell => layout.cells[cell].label).join(",")
    sources = step.sources.map(cell => layout.cells[cell].label).join("+")
    "{targets}<{sources}"
  })

  written.join(" ")
}
