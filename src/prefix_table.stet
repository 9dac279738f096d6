// Finds the markers that some bytes start with, with one lookup for each size of marker, however
// many markers there are.

import ./plain_scan

pub type PrefixTable {
  pub readonly markers: [[u8]],
  indexes: Map<List<u8>, List<Size>>,  // These are each marker's places in the list.
  sizes: Set<Size>,
}
  claim every marker in @markers { @sizes.has(marker.size) }
  claim has_places_before(@markers.size, @indexes, @markers)

pub fn PrefixTable.of(markers: [[u8]]) -> PrefixTable {
  claim result.markers == markers

  var indexes = Map<List<u8>, List<Size>>(), sizes = Set<Size>()
  for index, marker in markers {
    invariant has_places_before(index, indexes, markers)

    indexes.get_or_insert(marker, []).push(index)
    sizes.add(marker.size)
  }

  PrefixTable { markers, indexes, sizes }
}

pub fn PrefixTable.markers_starting(self, bytes: [u8]) -> List<Size> {
  claim result == plain_scan.markers_starting(bytes, @markers)

  var found = List<Size>()
  for size in @sizes {
    invariant every index in found {
      index < @markers.size
        and appears_at(bytes, @markers[index], 0)
        and not _rest.has(@markers[index].size)
    }

    invariant every index in 0..@markers.size {
      if appears_at(bytes, @markers[index], 0) {
        _rest.has(@markers[index].size) or found.has(index)
      }
    }

    invariant every j in 0..found.size {
      every i in 0..j { found[i] != found[j] }
    }

    if size <= bytes.size and @indexes.get(bytes[..size]) is some(indexes) { found.extend(indexes) }
  }

  found.sort()
  proof same_members_sorted(found, plain_scan.markers_starting(bytes, @markers), (a, b) => a < b)
  found
}

spec fn has_places_before(end: Int, indexes: Map<List<u8>, List<Size>>, markers: [[u8]]) -> Bool {
  (every index in 0..min(end, markers.size) {
    indexes.get(markers[index]) is some(places) and places.has(index)
  })
    and every marker, places in indexes {
      (every index in places { index < min(end, markers.size) and markers[index] == marker })
        and places.strictly_sorted((a, b) => a < b)
    }
}
