// Three reasons to refuse a file even though its checksums are right. The top of opening.stet says
// which commands check for each.
part of pager

// A command that used the file's other name wouldn't find this folder's journal.
pub data HardLinked {}

fn refuse_hard_links(folder: Path, file: io.File) {
  links = file_details.metadata_of(file).links
  if links <= 1 { return }

  // On some disks, as on NFS, `create` links a draft to its name. A kill can leave both.
  stat = file.stat()
  drafts = io.list(folder).count(entry => {
    file_trees.is_unfinished(entry.name) and entry.stat.is_same_file(stat)
  })

  if links > 1 + drafts { fail HardLinked {} }
}

// Another yard's header and pages agree with each other, so only the folder can say that they don't
// belong. It has an empty file that's named for its yard, which a check needn't read.
const id_suffix = ".yard-id"

// The name doesn't give the hash key away.
fn id_path(folder: Path, header: Header) -> Path {
  name = codec.hex(siphash.siphash(header.hash_key, "").le_bytes()) + id_suffix
  "{folder}/{name}"
}

fn ids_in(folder: Path) -> List<Text> {
  io.list_names(folder).filter(name => name.ends_with(id_suffix))
}

// A folder from before yards had ids accepts any header.
fn refuse_foreign_header(folder: Path, header: Header) {
  if not io.exists(id_path(folder, header)) and not ids_in(folder).is_empty() {
    fail Damage { problem: "the header belongs to another yard" }
  }
}

// Fails if the file goes on past the pages that its header counts, as after the header has gone
// back to an older version.
fn refuse_extra_bytes(file: io.File, header: Header) {
  if file.size() > header.pages * page_size {
    fail Damage { problem: "the file is longer than its header says" }
  }
}
