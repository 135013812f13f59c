import ./model { Sample, model_packs }

test "a pack has each of its level's assets once, and the unread ones come last" {
  sample = Sample { sizes: [1; 6], levels: [[4, 1, 4, 2], [], [2, 4], [2, 4]], seek: 1, travel: 1 }
  expect packed_order(sample.game()) == [4, 1, 2, 2, 4, 2, 4, 0, 3, 5]
}

test "the packs agree with the model" (sample: Sample) {
  expect packed_order(sample.game()) == model_packs(sample.game())
}
