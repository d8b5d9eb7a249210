// Finds the numbered pictures in the listing of a delivered folder.
import io
import system
import ./numbers { FrameNumber, Range, parse_number }

// Other files, such as checksums and reports, may have numbers too, and mustn't pass for frames.
const picture_formats: List<Text> = [
  "ari", "avif", "bmp", "cin", "dng", "dpx", "exr", "gif", "hdr", "heic", "j2c", "j2k", "jp2",
  "jpg", "jph", "jxl", "pgm", "png", "pnm", "ppm", "psd", "raw", "rgb", "sgi", "tga", "tif", "webp",
]

// Returns one spelling for all the extensions that mean the same format.
pub fn format_of(extension: Str) -> Text {
  lower = extension.lower_ascii()
  if lower == "tiff" { "tif" } else if lower == "jpeg" { "jpg" } else { lower }
}

// The parts of a name such as scan.000123.dpx, apart from its number.
pub data Naming { prefix: Text, width: Size, extension: Text }

pub data Picture { number: FrameNumber, file: Text, stat: system.Stat }

pub type Delivery {
  pub readonly name: Text,
  pub readonly naming: Naming?,  // none if it has no pictures, as when a batch only removes frames
  pub readonly span: Range?,     // from its lowest number to its highest
  // In order of number. Empty files are left out, since a failed transfer leaves them.
  pub readonly pictures: List<Picture>,
}
  claim is_rising(@pictures)

pub spec fn is_rising(pictures: [Picture]) -> Bool {
  every j in 0..pictures.size {
    every i in 0..j { pictures[i].number < pictures[j].number }
  }
}

pub spec fn has_number(pictures: [Picture], number: Int) -> Bool {
  any picture in pictures { picture.number == number }
}

pub type BadListing =
  | not_a_file(Text)
  | number_too_long(Text)
  | two_sequences(Text, Text)
  | same_number(Text, Text)

pub BadListing is Shown {
  fn text(self) -> LogLine {
    match self {
      :not_a_file(file) => "the frame {file} isn't a regular file"
      :number_too_long(file) => "the number of {file} has more than 18 digits"
      :two_sequences(a, b) => "the files {a} and {b} belong to different sequences"
      :same_number(a, b) => "the files {a} and {b} have the same number"
    }
  }
}

pub fn Delivery.new(name: Str, listing: [io.Entry]) -> Delivery {
  claim if succeeds { result.name == name }

  // Its pictures are the numbered files that aren't empty, each under its own number.
  claim if succeeds {
    every picture in result.pictures {
      picture.stat.size > 0
        and picture.stat.kind is :file
        and number_in(picture.file) == picture.number
        and any entry in listing { entry.name == picture.file and entry.stat == picture.stat }
    }
  }

  claim if succeeds {
    every entry in listing {
      if entry.stat.size > 0 and number_in(entry.name) is some(number) {
        has_number(result.pictures, number)
      }
    }
  }

  // The span runs from the lowest numbered file to the highest, even if those are empty.
  claim if succeeds and result.span is some(span) {
    (any entry in listing { number_in(entry.name) == span.first })
      and any entry in listing { number_in(entry.name) == span.last }
  }

  claim if succeeds {
    every entry in listing {
      if number_in(entry.name) is some(number) {
        result.span is some(span) and span.first <= number <= span.last
      }
    }
  }

  var naming: Naming? = none, found = List<Picture>()
  for done, entry in listing {
    invariant every picture in found {
      picture.stat.kind is :file
        and number_in(picture.file) == picture.number
        and any listed in listing { listed.name == picture.file and listed.stat == picture.stat }
    }

    invariant every listed in listing[..done] {
      if number_in(listed.name) is some(number) {
        any picture in found { picture.number == number and picture.stat == listed.stat }
      }
    }

    (own_naming, digits) = split_name(entry.name) else continue
    if entry.stat.kind is not :file { fail BadListing.not_a_file(entry.name) }
    number = parse_number(digits) else fail BadListing.number_too_long(entry.name)

    if edit naming is some(common) {
      if not common.is_same_sequence(own_naming) {
        fail BadListing.two_sequences(found[0].file, entry.name)
      }

      common.width = min(common.width, own_naming.width)
    } else {
      naming = own_naming
    }

    found.push(Picture { number, file: entry.name, stat: entry.stat })
  }

  found.sort_by_int(picture => picture.number)
  for i in 1..found.size {
    invariant is_rising(found[..min(i, found.size)])

    if found[i - 1].number == found[i].number {
      fail BadListing.same_number(found[i - 1].file, found[i].file)
    }
  }

  span = span_of(found)
  found.retain(picture => picture.stat.size > 0)
  Delivery { name, naming, span, pictures: found }
}

fn number_in(file: Str) -> FrameNumber? { parse_number((try split_name(file)).1) }

pub fn is_picture(entry: io.Entry) -> Bool {
  entry.stat.kind is :file and split_name(entry.name) is not none
}

pub fn is_picture_with_prefix(entry: io.Entry, prefix: Str) -> Bool {
  entry.stat.kind is :file
    and split_name(entry.name) is some((naming, _))
    and naming.prefix == prefix
}

// Returns none for a file that isn't a numbered picture. Hidden files never are, since a Mac adds
// a ._ file for each frame.
fn split_name(file: Str) -> (Naming, Str)? {
  (stem, some(extension)) = file.cut_last('.') else return none
  if file.starts_with(".") or not picture_formats.has(format_of(extension)) { return none }

  var start = stem.size
  while start > 0 and stem[start - 1].is_digit() { start -= 1 }
  if start == stem.size { return none }
  (Naming { prefix: stem[..start], width: stem.size - start, extension }, stem[start..])
}

fn Naming.is_same_sequence(self, other: Naming) -> Bool {
  @prefix == other.prefix and format_of(@extension) == format_of(other.extension)
}

fn span_of(sorted: [Picture]) -> Range? {
  Range { first: (try sorted.first()).number, last: (try sorted.last()).number }
}

// Returns the pictures that arrived, of those in the range.
pub fn Delivery.pictures_in(self, range: Range) -> [Picture] {
  claim is_rising(result)
  claim every picture in result {
    range.first <= picture.number <= range.last and @pictures.has(picture)
  }

  claim every number in range.first..=range.last {
    has_number(result, number) == has_number(@pictures, number)
  }

  from = @pictures.partition_point(picture => picture.number < range.first)
  to = @pictures.partition_point(picture => picture.number <= range.last)
  @pictures[from..to]
}

// Consecutive pictures that all arrived, or are all missing.
pub data Part { pictures: Range, is_missing: Bool }

// The parts follow one another from `first` up to `end`, and each is true of all its pictures.
pub spec fn are_parts_of(parts: [Part], pictures: [Picture], first: Int, end: Int) -> Bool {
  end == (if parts.last() is some(last) { last.pictures.last + 1 } else { first })
    and every i, part in parts {
      part.pictures.first == (if i == 0 { first } else { parts[i - 1].pictures.last + 1 })
        and first <= part.pictures.first
        and part.pictures.last < end
        and every number in part.pictures.first..=part.pictures.last {
          part.is_missing == not has_number(pictures, number)
        }
    }
}

// Cuts the range wherever a gap begins or ends.
pub fn Delivery.parts_of(self, range: Range) -> List<Part> {
  claim are_parts_of(result, @pictures, range.first, range.last + 1)

  var parts = List<Part>(), next: Int = range.first
  arrived = @pictures_in(range)
  for done, picture in arrived {
    invariant next == if done == 0 { range.first } else { arrived[done - 1].number + 1 }
    invariant are_parts_of(parts, @pictures, range.first, next)

    if next < picture.number { parts.push(missing(next, picture.number - 1)) }
    if edit parts.last() is some(part) and not part.is_missing {
      part.pictures.last = picture.number
    } else {
      parts.push(Part {
        pictures: Range { first: picture.number, last: picture.number },
        is_missing: false,
      })
    }

    next = picture.number + 1
  }

  if next <= range.last { parts.push(missing(next, range.last)) }
  parts
}

fn missing(first: FrameNumber, last: FrameNumber) -> Part {
  Part { pictures: Range { first, last }, is_missing: true }
}
