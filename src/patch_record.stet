// The bytes of a split's patch, which only version 2 has.
part of records

// Nearly every patch of a smooth model is one run over the ring, so that has a short form.
spec fn patch_bytes<fewest>(patch: [Run<Value<fewest>>], moved: Int) -> List<u8> {
  opaque
  if patch is [run] and is_over_ring(run, moved) {
    leb128.encoding(0) + value_bytes(run.value)
  } else {
    leb128.encoding(patch.size + 1) + runs_bytes(patch)
  }
}

// Whether the run has just the corners at the new vertex. These are FORMAT.md's numbers, and aren't
// taken from `run_over_ring`, which is checked against them.
spec fn is_over_ring<fewest>(run: Run<Value<fewest>>, moved: Int) -> Bool {
  (first_wing_slot, last_wing_slot) = (2, moved + 3)
  run.start == first_wing_slot and run.end == last_wing_slot + 1
}

spec fn runs_bytes<fewest>(runs: [Run<Value<fewest>>]) -> List<u8> {
  runs.flat_map(run => run_bytes(run))
}

spec fn run_bytes<fewest>(run: Run<Value<fewest>>) -> List<u8> {
  leb128.encoding(run.start) + leb128.encoding(run.end) + value_bytes(run.value)
}

fn put_patch<fewest>(edit out: List<u8>, patch: [Run<Value<fewest>>], moved: [TriangleId]) {
  claim never panics
  claim out == old out + patch_bytes(patch, moved.size)

  if patch is [only] and only == run_over_ring(moved, only.value) {
    put_count(edit out, 0)
    put_value(edit out, only.value)
    return
  }

  put_count(edit out, patch.size + 1)
  for at, run in patch {
    invariant out == old out + leb128.encoding(patch.size + 1) + runs_bytes(patch[..at])

    put_count(edit out, run.start)
    put_count(edit out, run.end)
    put_value(edit out, run.value)
  }
}

fn read_patch<fewest>(edit input: Cursor, moved: [TriangleId]) -> Patch<Value<fewest>> {
  claim if succeeds { input.rest.size <= old input.rest.size }
  claim every patch: Patch<Value<fewest>> {
    if (old input.rest).starts_with(patch_bytes(patch, moved.size)) {
      succeeds and result == patch and old input.rest == patch_bytes(patch, moved.size) + input.rest
    }
  }

  form = read_count(edit input)
  if form == 0 {
    return [run_over_ring(moved, read_value<fewest>(edit input))]
  }

  read_runs<fewest>(edit input, form - 1)
}

fn read_runs<fewest>(edit input: Cursor, count: Size) -> Patch<Value<fewest>> {
  claim if succeeds { input.rest.size <= old input.rest.size }
  claim every patch: Patch<Value<fewest>> {
    if patch.size == count and (old input.rest).starts_with(runs_bytes(patch)) {
      succeeds and result == patch and old input.rest == runs_bytes(patch) + input.rest
    }
  }

  var found: Patch<Value<fewest>> = []
  for at in 0..count {
    invariant input.rest.size <= old input.rest.size
    invariant every patch: Patch<Value<fewest>> {
      if patch.size == count and (old input.rest).starts_with(runs_bytes(patch)) {
        found == patch[..at] and old input.rest == runs_bytes(patch[..at]) + input.rest
      }
    }

    found.push(read_run<fewest>(edit input))
  }

  found
}

fn read_run<fewest>(edit input: Cursor) -> Run<Value<fewest>> {
  claim if succeeds { input.rest.size <= old input.rest.size }
  claim every run: Run<Value<fewest>> {
    if (old input.rest).starts_with(run_bytes(run)) {
      succeeds and result == run and old input.rest == run_bytes(run) + input.rest
    }
  }

  Run {
    start: read_count(edit input),
    end: read_count(edit input),
    value: read_value<fewest>(edit input),
  }
}
