// What one failure costs, in files.
import ./failure { Failure }
import ./layout { Layout }
import ./legend { File }
import ./rebuild { Recovery, is_known, is_valid_order, recover }

pub data Outcome { recovery: Recovery, lost_files: List<File> }

pub fn Outcome.of(layout: Layout, files: [File], failure: Failure) -> Outcome {
  claim result.recovery == recover(layout, failure)
  claim is_valid_order(layout, failure, result.recovery.steps)
  claim every file: File {
    result.lost_files.has(file)
      == (files.has(file) and file.blocks.any(block => recover(layout, failure).lost.has(block)))
  }

  // A file that isn't reported lost can be read in full once the steps are done.
  claim every file in files {
    result.lost_files.has(file) or every block in file.blocks {
      if layout.is_data(block) { is_known(layout, failure, result.recovery.steps, block) }
    }
  }

  recovery = recover(layout, failure)
  lost_files = files.filter(file => file.blocks.any(block => recovery.lost.has(block)))
  Outcome { recovery, lost_files }
}
