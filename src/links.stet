// Names the files of the final reel.
import ./assembly { Assembly, Segment }
import ./delivery { Naming, Picture, format_of }

// A name in the reel's folder, for a picture in the delivery with this index.
pub data Link { name: Text, delivery: Size, picture: read Picture }

// Names each frame that isn't missing as the original's frames are named, padded so that the names
// sort in order.
pub fn plan(assembly: Assembly, segments: [Segment]) -> List<Link> {
  last_segment = segments.last() else return []
  naming = naming_of(assembly, 0)
  width = max(naming.width, "{last_segment.frames.last}".size)

  var links = List<Link>()
  for segment in segments {
    if segment.is_missing { continue }

    delivery = assembly.delivery_of(segment.step)
    extension = if is_in_another_format(assembly, delivery) {
      naming_of(assembly, delivery).extension
    } else {
      naming.extension
    }

    for offset, picture in assembly.deliveries[delivery].pictures_in(segment.pictures) {
      number = segment.frames.first + offset
      links.push(Link {
        name: "{naming.prefix}{number.zero_pad(width)}.{extension}",
        delivery,
        picture,
      })
    }
  }

  links
}

// Such a delivery's frames keep their own extension, so that no name lies about its file.
pub fn is_in_another_format(assembly: Assembly, delivery: Size) -> Bool {
  assembly.deliveries[delivery].naming is some(naming)
    and format_of(naming.extension) != format_of(naming_of(assembly, 0).extension)
}

fn naming_of(assembly: Assembly, delivery: Size) -> Naming {
  assembly.deliveries[delivery].naming else panic("a delivery with pictures has a naming")
}
