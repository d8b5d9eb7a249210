import ./helpers { Batch, assemble, delivery_with, range, segments_of }

test "a gap is harmless only where it was replaced or removed" {
  batch = Batch { name: "a", text: "edition scan\nremove 2\nreplace 4-5 with 1-2\nremove 5" }
  assembly = assemble([1, 7], [batch])
  expect harmless_gaps(assembly, segments_of(assembly))
    == [(0, range(2, 2)), (0, range(4, 5)), (2, range(2, 2))]
}

test "finds the pictures that no line names" {
  text = "edition scan\ninsert 5-6 after 1\nreplace 1 with 2\nremove 1"
  batch = Batch { name: "a", pictures: [1, 2, 3, 4, 5, 6, 9], text }
  expect unused_pictures(assemble([1], [batch]))
    == [(1, range(1, 1)), (1, range(3, 4)), (1, range(9, 9))]
}

test "finds the pictures outside the original's declared range" {
  expect unused_pictures(Assembly(delivery_with("scan", [1, 2, 3]), range(1, 2)))
    == [(0, range(3, 3))]
}
