// What's on the screen, in the form that the server compares with what it has saved.
import ../../share/seen { Contents, WholeCase }
import ../../src/case_file { CaseFile, SideFile }

pub fn contents(party: SideFile) -> Contents {
  Contents {
    entries: party.lines.map(line => line.entry),
    file_ids: party.attachments.map(it => it.id),
  }
}

pub fn whole_case(file: CaseFile) -> WholeCase {
  WholeCase {
    revision: file.revision,
    by_customer: contents(file.customer),
    by_provider: contents(file.provider),
  }
}
