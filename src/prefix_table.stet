// Finds the markers that some bytes start with, with one lookup for each size of marker, however
// many markers there are.

import ./letter_case { key_of, matches_at }
import ./plain_scan

pub type PrefixTable {
  pub readonly markers: [[u8]],
  pub readonly ignore_case: Bool,
  indexes: Map<List<u8>, List<Size>>,  // These are each key's places in the list.
  sizes: Set<Size>,
}
  claim every marker in @markers { @sizes.has(marker.size) }
  claim has_places_before(@markers.size, @indexes, @markers, @ignore_case)

pub fn PrefixTable.of(markers: [[u8]], ignore_case: Bool) -> PrefixTable {
  claim result.markers == markers and result.ignore_case == ignore_case

  var indexes = Map<List<u8>, List<Size>>(), sizes = Set<Size>()
  for index, marker in markers {
    invariant has_places_before(index, indexes, markers, ignore_case)

    indexes.get_or_insert(letter_case.key(marker, ignore_case), []).push(index)
    sizes.add(marker.size)
  }

  PrefixTable { markers, ignore_case, indexes, sizes }
}

pub fn PrefixTable.markers_starting(self, bytes: [u8]) -> List<Size> {
  claim result == plain_scan.markers_starting(bytes, @markers, @ignore_case)

  key = letter_case.key(bytes, @ignore_case)
  var found = List<Size>()
  for size in @sizes {
    invariant every index in found {
      index < @markers.size
        and matches_at(bytes, @markers[index], 0, @ignore_case)
        and not _rest.has(@markers[index].size)
    }

    invariant every index in 0..@markers.size {
      if matches_at(bytes, @markers[index], 0, @ignore_case) {
        _rest.has(@markers[index].size) or found.has(index)
      }
    }

    invariant every j in 0..found.size {
      every i in 0..j { found[i] != found[j] }
    }

    if size <= key.size and @indexes.get(key[..size]) is some(indexes) { found.extend(indexes) }
  }

  found.sort()
  proof same_members_sorted(
    found,
    plain_scan.markers_starting(bytes, @markers, @ignore_case),
    (a, b) => a < b,
  )
  found
}

spec fn has_places_before(
  end: Int,
  indexes: Map<List<u8>, List<Size>>,
  markers: [[u8]],
  ignore_case: Bool,
) -> Bool {
  (every index in 0..min(end, markers.size) {
    indexes.get(key_of(markers[index], ignore_case)) is some(places) and places.has(index)
  })
    and every key, places in indexes {
      (every index in places {
        index < min(end, markers.size) and key_of(markers[index], ignore_case) == key
      }) and places.strictly_sorted((a, b) => a < b)
    }
}
