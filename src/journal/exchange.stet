// How two stations find the entries that one has and the other lacks.
part of journal

// Which entries a journal has, by the station that accepted them.
pub type Digest = Map<StationId, Serials>

pub spec fn lists(digest: Digest, stamp: Stamp) -> Bool {
  digest.get(stamp.station) is some(serials) and serials.includes(stamp.serial)
}

// Only one entry is ever made with each stamp, so it's enough to compare those.
pub fn Journal.has_same_stamps(self, other: Journal) -> Bool {
  claim result == every stamp: Stamp { @entries.has(stamp) == other.entries.has(stamp) }

  @stamps_beyond(other.digest).is_empty() and other.stamps_beyond(@digest).is_empty()
}

// The entries that are here and not in another journal's digest.
pub fn Journal.entries_beyond(self, digest: Digest) -> List<Entry> {
  claim every stamp, entry in @entries { result.has(entry) or lists(digest, stamp) }
  claim every entry in result {
    @entries.has(entry.stamp()) and not lists(digest, entry.stamp())
  }

  @stamps_beyond(digest).map(stamp => @entries[stamp])
}

fn Journal.stamps_beyond(self, digest: Digest) -> List<Stamp> {
  claim every stamp: Stamp {
    result.has(stamp) == (@entries.has(stamp) and not lists(digest, stamp))
  }

  var stamps = List<Stamp>()
  for station, ours in @digest {
    invariant every stamp: Stamp {
      stamps.has(stamp)
        == (@entries.has(stamp) and not lists(digest, stamp) and not _rest.has(stamp.station))
    }

    theirs = digest.get(station) else Serials()
    if ours == theirs { continue }
    stamps += ours.beyond(theirs).map(serial => Stamp { station, serial })
  }

  stamps
}
