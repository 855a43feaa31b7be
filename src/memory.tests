import ./samples { shape_of }

fn check_for(widths: [dataset.Width], runs: Int, limit: Int?, seed_count: SeedCount = 1) {
  check_room_to_train(shape_of(widths), dataset.parse("0,1,1\n1,1,0\n", 3), seed_count, runs, limit)
}

// The examples take 48 bytes. With their lists, the 13 weights and biases take 295.2, and the 6
// units take 182.4. So a start takes 590.4, and a run takes 1,250.4 twice over and its thread.
test "a search fits if the limit covers what's shared, and each of its runs" {
  (runs, bytes) = each((1, 93_140), (4, 370_642))
  check_for([2, 3, 1], runs, bytes)
  expect check_for([2, 3, 1], runs, bytes - 1) fails SearchShortage { .. }
}

test "each further seed needs room for its start, but not for the examples" {
  (seed_count, runs, bytes) = each((2, 1, 93_140 + 590), (11, 4, 370_642 + 5904))
  check_for([2, 3, 1], runs, bytes, seed_count)
  expect check_for([2, 3, 1], runs, bytes - 1, seed_count) fails SearchShortage { .. }
}

// The smallest search of these examples has a shape of 2,1, and takes 91,382.4 bytes.
test "the dataset is blamed just if no shape, seeds or jobs would fit" {
  (runs, seed_count) = (each(1, 4), each(1, 2))
  expect check_for([2, 3, 1], runs, 91_382, seed_count) fails DatasetShortage.to_train(_)
  expect check_for([2, 3, 1], runs, 91_383, seed_count) fails SearchShortage { .. }
}

// With no hidden layer, the smallest search would take 2 MB.
test "a dataset with many inputs and targets isn't blamed if one hidden unit would fit" {
  examples = dataset.parse("1,".repeat(399) + "1", 400)
  shape = shape_of([200, 200])
  expect check_room_to_train(shape, examples, 1, 1, 500_000) fails SearchShortage { .. }
}

test "a need that's beyond any Int is refused, unless there's no limit" {
  expect check_for([2, 1 << 55, 1], 256, Int.max_value()) fails SearchShortage { .. }
  check_for([2, 1 << 55, 1], 256, none)
}

test "a refusal says how much memory is needed" {
  excess = Excess { needed_bytes: 3e8, limit_bytes: 1e8 }
  expect "{SearchShortage { excess, seed_count: 1, runs: 4 }}"
    == "training 4 at a time needs about 287 MB of memory, but the limit is 95 MB, "
      + "so use a smaller --shape or fewer --jobs"
  expect "{DatasetShortage.to_parse(excess)}"
    == "reading the dataset needs about 287 MB of memory, but the limit is 95 MB"
}

// There are 14 bytes of text, 48 of numbers, and 3 columns that take 48 + 3 each.
test "a dataset fits if the limit covers its text, its numbers and a row" {
  check_room_to_parse("0,1,1\n1,1,0.5\n", 215)
  expect check_room_to_parse("0,1,1\n1,1,0.5\n", 214) fails DatasetShortage.to_parse(_)
}
