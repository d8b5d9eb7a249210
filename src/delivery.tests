import ./helpers { entry }

fn of_files(names: [Str]) -> Delivery { Delivery("lab", names.map(name => entry(name))) }

fn numbers_of(delivery: Delivery) -> List<Int> {
  delivery.pictures.map(picture => Int(picture.number))
}

test "orders pictures by number, and not by name" {
  delivery = of_files(["r2_10.TIFF", "r2_100.tif", "r2_9.tif"])
  expect numbers_of(delivery) == [9, 10, 100]
  expect delivery.naming == Naming { prefix: "r2_", width: 1, extension: "TIFF" }
  expect delivery.span == Range { first: 9, last: 100 }
}

test "passes over files that aren't numbered pictures" {
  others = ["._f2.dpx", "f3.dpx.md5", "fixes.txt", "notes_4.pdf", "poster.jpg", "5"]
  expect numbers_of(of_files(others)) == []
  expect numbers_of(of_files(["é1.dpx"] + others)) == [1]
}

test "an empty file is a missing frame, even at an end" {
  delivery = Delivery("lab", [entry("1.dpx"), entry("2.dpx", size: 0)])
  expect numbers_of(delivery) == [1]
  expect delivery.span == Range { first: 1, last: 2 }
}

test "refuses a folder that could be read in two ways" {
  expect of_files(["01.dpx", "1.dpx"]) fails :same_number("01.dpx", "1.dpx")
  expect of_files(["a1.dpx", "b2.dpx"]) fails :two_sequences("a1.dpx", "b2.dpx")
  expect of_files(["a1.dpx", "a2.jpg"]) fails :two_sequences("a1.dpx", "a2.jpg")
}

test "refuses a frame that it couldn't link or count" {
  expect Delivery("lab", [entry("1.dpx", kind: each(:link, :folder))]) fails :not_a_file("1.dpx")
  expect of_files(["1000000000000000000.dpx"]) fails :number_too_long(_)
}

test "the parts of a range cover it, and say which pictures are missing" {
  for arrived in 0..64 {
    numbers = [0, 1, 2, 3, 4, 5].filter(number => ((arrived >> number) & 1) == 1)
    delivery = Delivery("lab", numbers.map(number => entry("{number}.dpx")))
    for first in 0..7 {
      for last in first..7 {
        parts = delivery.parts_of(Range { first, last })
        var next = first
        for index, part in parts {
          expect part.pictures.first == next
          expect index == 0 or parts[index - 1].is_missing != part.is_missing
          for number in part.pictures.first..=part.pictures.last {
            expect part.is_missing == not numbers.has(number)
          }

          next = part.pictures.last + 1
        }

        expect next == last + 1
      }
    }
  }
}

test "a picture's name gives back its parts" (number: FrameNumber, padding: u8, prefix_index: u8) {
  prefixes: List<Text> = ["", "f", "film.v2.", "Òṣun 4K -", "1.dpx."]
  prefix = prefixes[prefix_index % prefixes.size]
  digits = number.zero_pad(padding % 19)
  for extension in ["dpx", "DPX", "exr", "tif", "Tiff", "j2c", "dng", "png", "jpg", "jpeg"] {
    file = "{prefix}{digits}.{extension}"
    delivery = of_files([file, "._{file}", "{file}.md5", "{file}.part", "{file}~", "{file} "])
    expect delivery.pictures.map(picture => (picture.number, picture.file)) == [(number, file)]
    expect delivery.naming == Naming { prefix, width: digits.size, extension }
  }
}
