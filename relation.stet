import ./cut { Side }

// Allen's thirteen relations. Each reads as "the first range … the second", and its converse is the
// relation that holds when the two are swapped.
pub table Relation | converse: Relation {
  before           | :after
  meets            | :met_by
  overlaps         | :overlapped_by
  starts           | :started_by
  during           | :contains
  finishes         | :finished_by
  equals           | :equals
  finished_by      | :finishes
  contains         | :during
  started_by       | :starts
  overlapped_by    | :overlaps
  met_by           | :meets
  after            | :before
}

// The relation of two ranges that intersect, given which side of the second's cuts the first's are.
pub table of_intersecting(lower: Side, upper: Side) -> Relation {
  :below | :below => :overlaps
  :below | :level => :finished_by
  :below | :above => :contains
  :level | :below => :starts
  :level | :level => :equals
  :level | :above => :started_by
  :above | :below => :during
  :above | :level => :finishes
  :above | :above => :overlapped_by
}
