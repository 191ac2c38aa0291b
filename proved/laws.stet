// Laws that take several calls to state. proved.stet has each proved for any type and any order.

part of proved

fn swapping_gives_the_converse<T: Copy, O: Order<T>>(a: RangeBy<T, O>, b: RangeBy<T, O>) -> Bool {
  claim if is_total<T, O>() { result }

  b.relation_to(a) == a.relation_to(b)?.converse
}

// It's the sets that are compared, so even a piece that holds no value can't be lost or shared.
fn parts_make_up_the_window<T: Copy, O: Order<T>>(
  set: RangeSetBy<T, O>,
  window: RangeBy<T, O>,
) -> Bool {
  claim if set.is_valid() { result }

  (covered, free) = (set.covered_part(window), set.free_part(window))
  both = covered.union(free)
  covered.intersection(free).is_empty()
    and both.encloses(window)
    and both.difference(RangeSetBy<T, O>.of([window])).is_empty()
}

// Whatever the function does, a converted set holds just the values of its converted pieces.
fn converting_goes_piece_by_piece<T: Copy, O: Order<T>, U: Copy, P: Order<U>, E>(
  set: RangeSetBy<T, O>,
  f: fn(T) -> U fails E,
  value: U,
) -> Bool fails E {
  claim if is_total<U, P>() and succeeds { result }
  claim terminates

  ranges = set.converted_pieces<U, P>(f)
  set.convert_by<U, P>(f).contains(value) == ranges.any(range => range.contains(value))
}

// These ask for the very same ends, and not just tied ones, so they cover a NaN too.
fn identity_keeps_a_range<T: Copy, O: Order<T>>(range: RangeBy<T, O>) -> ProofOnly<Bool> {
  claim result

  converted = range.convert_by<T, O>(value => value)
  proof_only(identical(converted, range))
}

fn identity_keeps_a_set<T: Copy, O: Order<T>>(set: RangeSetBy<T, O>) -> ProofOnly<Bool> {
  claim if set.is_valid() { result }

  converted = set.convert_by<T, O>(value => value)
  (before, after) = (set.pieces(), converted.pieces())
  proof apart_ranges_are_the_pieces(before)
  proof_only(identical(after, before))
}
