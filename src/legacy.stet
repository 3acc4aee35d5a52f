// The old Python module, legacy/paged_script.py. The glue in legacy.py answers these ports.
import ./paged_file { StoredScript }
import ./script { Paragraph }

pub data NotAScript { reason: Text }

// The old reader has the last word on what a paged file says.
pub port OldReader {
  read(file: [u8]) readonly -> StoredScript fails NotAScript
}

// The writer that this program replaces. Only the tests call it, to check that the two agree.
pub port OldWriter {
  write(paragraphs: [Paragraph]) readonly -> List<u8>
}
