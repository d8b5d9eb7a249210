// Names the files of the final reel.
part proofs/links

import ./assembly {
  Assembly, Segment, count_adds_up, final_count, final_reel, is_lost, is_reel_of, is_true_of,
  lost_count, supplier,
}
import ./delivery { Naming, Picture, format_of, has_number, is_rising }
import ./numbers { Range, size_of }

// A name in the reel's folder, for a picture in the delivery with this index.
pub data Link { name: Text, delivery: Size, picture: read Picture }

// The positions of the frames that aren't missing, among the final reel's first `count`.
pub spec fn filled(assembly: Assembly, count: Int) -> [Int] {
  range_list(0, count)
    .filter(at => final_reel(assembly).get(at) is some(frame) and not is_lost(assembly, frame))
}

// A frame's name as far as its extension. All of a reel's numbers have the same width.
pub spec fn stem_at(assembly: Assembly, at: Int) -> [u8] {
  naming = assembly.deliveries.first()?.naming else return []
  last_number = assembly.original.first + final_reel(assembly).size - 1
  naming.prefix.bytes
    + zero_padded(assembly.original.first + at, max(naming.width, signed_decimal(last_number).size))
    + ['.']
}

// The link gives that frame's number to that frame's picture.
pub spec fn is_link_at(link: Link, assembly: Assembly, at: Int) -> Bool {
  final_reel(assembly).get(at) is some(frame)
    and link.delivery == supplier(assembly, frame.decided_by)
    and assembly.deliveries.get(link.delivery) is some(delivery)
    and delivery.pictures.has(link.picture)
    and link.picture.number == frame.picture
    and stem_at(assembly, at).is_prefix_of(link.name.bytes)
}

pub spec fn links_each(links: [Link], assembly: Assembly, positions: [Int]) -> Bool {
  links.size == positions.size
    and every i, link in links { is_link_at(link, assembly, positions[i]) }
}

// Each frame that isn't missing has a link, and there are no others.
pub spec fn is_plan_of(links: [Link], assembly: Assembly) -> Bool {
  links_each(links, assembly, filled(assembly, final_reel(assembly).size))
}

// Names each frame that isn't missing as the original's frames are named, padded so that the names
// sort in order.
pub fn plan(assembly: Assembly, segments: [Segment]) -> List<Link> {
  proved require is_reel_of(segments, assembly)
  claim is_plan_of(result, assembly)
  claim result.size + lost_count(assembly) == final_count(assembly) by {
    counting_filled(assembly, final_reel(assembly).size)
    count_adds_up(assembly)
  }

  last_segment = segments.last() else return []
  naming = naming_of(assembly, 0)
  width = max(naming.width, "{last_segment.frames.last}".size)

  var links = List<Link>()
  for index, segment in segments {
    invariant links_each(
      links,
      assembly,
      filled(
        assembly,
        if index == 0 {
          0
        } else {
          segments[index - 1].frames.last + 1 - assembly.original.first
        },
      ),
    )

    spec start = segment.frames.first - assembly.original.first
    proof filling(assembly, segment, size_of(segment.frames))
    if segment.is_missing { continue }

    delivery = assembly.delivery_of(segment.step)
    extension = if is_in_another_format(assembly, delivery) {
      naming_of(assembly, delivery).extension
    } else {
      naming.extension
    }

    pictures = assembly.deliveries[delivery].pictures_in(segment.pictures)
    proof all_arrived(assembly, segment, assembly.deliveries[delivery].pictures)
    proof no_gaps(pictures, segment.pictures.first, segment.pictures.last)
    for offset, picture in pictures {
      invariant links_each(
        links,
        assembly,
        filled(assembly, start) + range_list(start, start + offset),
      )

      number = segment.frames.first + offset
      links.push(Link {
        name: "{naming.prefix}{number.zero_pad(width)}.{extension}",
        delivery,
        picture,
      })
    }
  }

  links
}

// Such a delivery's frames keep their own extension, so that no name lies about its file.
pub fn is_in_another_format(assembly: Assembly, delivery: Size) -> Bool {
  assembly.deliveries[delivery].naming is some(naming)
    and format_of(naming.extension) != format_of(naming_of(assembly, 0).extension)
}

pub fn naming_of(assembly: Assembly, delivery: Size) -> Naming {
  assembly.deliveries[delivery].naming else panic("a delivery with pictures has a naming")
}
