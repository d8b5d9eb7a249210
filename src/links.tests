import ./delivery { Delivery }
import ./fixes
import ./helpers { Batch, assemble, entry, segments_of }

fn outline(assembly: Assembly) -> Text {
  plan(assembly, segments_of(assembly))
    .map(link => "{link.name}={link.delivery}/{link.picture.file}")
    .join(" ")
}

test "pads every name when the reel outgrows the original's digits" {
  batch = Batch { name: "a", pictures: [50], text: "edition scan\ninsert 50 before 8" }
  expect outline(assemble([8, 9], [batch])) == "f08.dpx=1/f50.dpx f09.dpx=0/f8.dpx f10.dpx=0/f9.dpx"
}

test "a missing frame's number stays vacant" {
  expect outline(assemble([1, 3], [])) == "f1.dpx=0/f1.dpx f3.dpx=0/f3.dpx"
}

test "an emptied reel has no files" {
  expect outline(assemble([1], [Batch { name: "a", text: "edition scan\nremove 1" }])) == ""
}

test "a picture takes the original's extension only if it's in that format" {
  (file, expected) = each(("7.TIFF", "s001.tif=1/7.TIFF"), ("7.exr", "s001.exr=1/7.exr"))
  assembly = Assembly(Delivery("scan", [entry("s001.tif")]))
    .with_batch(Delivery("a", [entry(file)]), fixes.parse("edition scan\nreplace 1 with 7"))
  expect outline(assembly) == expected
}
