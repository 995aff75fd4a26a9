// What `list`, `codes`, `units` and `verify` report. Each reads the whole file.
import ./hash_file
import ./pager
import ./records { Code, Record, Unit }

// Returns every record, revoked ones too, in the order of their codes.
pub fn list(folder: Path) -> List<(Code, Record)> {
  var found = List<(Code, Record)>()
  hash_file.scan(pager.open_to_read(folder), (key, record) => {
    if key is :code(code) { found.push((code, record)) }
  })

  found.sort_by(((code, _)) => code[..])
  found
}

// Returns the unit's part of `list`, or none if the unit is unknown.
pub fn codes_of(folder: Path, unit: Unit) -> List<(Code, Record)>? {
  var found = List<(Code, Record)>(), is_named = false
  hash_file.scan(pager.open_to_read(folder), (key, record) => {
    if record.unit != unit { return }
    is_named = true
    if key is :code(code) { found.push((code, record)) }
  })

  found.sort_by(((code, _)) => code[..])
  if is_named { found } else { none }
}

// `held_codes` counts those that aren't revoked.
pub data UnitSummary { is_overlocked: Bool = false, held_codes: Int = 0 }

// Returns every known unit, in the order of their bytes.
pub fn list_units(folder: Path) -> List<(Unit, UnitSummary)> {
  var by_unit = Map<Unit, UnitSummary>()
  hash_file.scan(pager.open_to_read(folder), (key, record) => {
    edit summary = by_unit.get_or_insert(record.unit, UnitSummary {})
    match key {
      :code(_) => if record.status != :revoked { summary.held_codes += 1 }
      :unit(_) => summary.is_overlocked = record.status == :overlocked
    }
  })

  var found = by_unit.map((unit, summary) => (unit, summary))
  found.sort_by(((unit, _)) => unit[..])
  found
}

pub data Summary { records: Int, buckets: Int, overflow_pages: Int }

// Reads the whole file, and fails if any of it is damaged.
pub fn verify(folder: Path) -> Summary {
  file = pager.open_to_verify(folder)
  var count = 0
  hash_file.scan(file, (key, _) => {
    if key is :code(_) { count += 1 }
  })

  buckets = file.header.buckets
  Summary { records: count, buckets, overflow_pages: file.header.pages - 1 - buckets }
}
