import ./delivery { Delivery }
import ./fixes
import ./helpers { Batch, assemble, entry, report_on }

test "an original by itself" {
  expect report_on(assemble([7], [])) == """
    FRAMES  SUPPLIED BY  PICTURES
    7       scan         7

    1 original + 0 inserted - 0 removed = 1 frame

    """
}

test "a reel with something in every section" {
  batches = [
    Batch { name: "dust", pictures: [1, 2], text: "edition scan\nreplace 2 with 1" },
    Batch { name: "cut", pictures: [8], text: "edition dust\nremove 2\ninsert 8-9 after 4" },
    Batch { name: "late", pictures: [5], text: "edition scan\ninsert 5 before 5" },
  ]
  expect report_on(assemble([1, 3, 4, 5], batches)) == """
    FRAMES  SUPPLIED BY  PICTURES
    1       scan         1
    2-3     scan         3-4
    4       cut line 3   8
    5       cut line 3   9         MISSING
    6       late line 2  5
    7       scan         5

    Superseded:
      dust line 2 (replace 2 with 1), by cut line 2
      that is every correction in dust

    Missing:
      5 of the reel, which is 9 of cut line 3

    Missing, but no longer needed:
      2 of scan

    Check:
      late line 2 (insert 5 before 5) was made without seeing cut line 3, which changed the cut there
      dust holds 2, which nothing calls for

    5 original + 3 inserted - 1 removed = 7 frames

    """
}

test "a batch with a correction left isn't called superseded" {
  batch = Batch { name: "a", pictures: [1], text: "edition scan\nreplace 2 with 1\nremove 2" }
  expect not report_on(assemble([1, 2], [batch])).contains("every correction")
}

test "a folder's name can't add a line" {
  batch = Batch { name: "a\nforged", text: "edition scan\nreplace 1 with 1" }
  expect not report_on(assemble([1], [batch])).contains("\nforged")
}

test "warns of a reel in two formats" {
  assembly = assemble([1, 2], [])
    .with_batch(Delivery("a", [entry("7.exr")]), fixes.parse("edition scan\nreplace 1 with 7"))
  expect report_on(assembly).contains("Check:\n  a isn't in the original's format")
}

test "a withdrawn correction is listed, and its pictures are neither needed nor uncalled for" {
  batches = [
    Batch { name: "a", pictures: [1, 3], text: "edition scan\ninsert 1-2 after 1\nremove 2" },
    Batch { name: "b", text: "edition scan\nwithdraw line 3 of a\nwithdraw all of a" },
  ]
  expect report_on(assemble([1, 2], batches)) == """
    FRAMES  SUPPLIED BY  PICTURES
    1-2     scan         1-2

    Withdrawn:
      a line 2 (insert 1-2 after 1), by b line 3
      a line 3 (remove 2), by b line 2

    Missing, but no longer needed:
      2 of a line 2

    Check:
      a holds 3, which nothing calls for

    2 original + 0 inserted - 0 removed = 2 frames

    """
}
