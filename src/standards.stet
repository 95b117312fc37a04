// Which standard a scan's reference is lined up with. Only this file uses the logbook's `foils` and
// `standards`.
//
// The samples at one edge share a standard, so that their curves can be compared. If it's noisy, a
// quieter one may follow it, and new samples then start from that. But a sample that has scans
// keeps its own, since a change would move its later scans and not its earlier ones.
part of logbook

// A standard that new samples at this edge have started from.
data Foil { edge_ev: F64, standard: Standard }

// Returns none for the first scan at an edge.
fn Logbook.standard_for(self, sample: Sample) -> Standard? {
  if not @series.has(sample.name) { return @latest_standard(sample.edge_ev) }
  if @standards.get(sample.name) is some(own) { return own }

  // Earlier releases didn't save a sample's own, and never replaced an edge's first.
  @foils.first_where(foil => foil.edge_ev == sample.edge_ev)?.standard
}

fn Logbook.latest_standard(self, edge_ev: F64) -> Standard? {
  @foils.last_where(foil => foil.edge_ev == edge_ev)?.standard
}

// Records the standard that a scan was lined up with. That's the one that it was `offered`, unless
// there was none or its own reference was far quieter.
fn Logbook.keep_standard(edit self, sample: Sample, offered: Standard?, used: Standard) {
  // A sample that's still on an older standard may improve on that, and yet not on the edge's
  // latest.
  replaces_latest = used != offered and offered == @latest_standard(sample.edge_ev)
  if replaces_latest {
    @foils.push(Foil { edge_ev: sample.edge_ev, standard: used })
  }

  @standards[sample.name] = used
}

fn Logbook.has_usable_standards(self) -> Bool {
  @foils.all(foil => foil.standard.is_usable())
    and @standards.all((name, standard) => @series.has(name) and standard.is_usable())
}
