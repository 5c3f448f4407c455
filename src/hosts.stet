// A string that's found whole inside another is its *guest*, and the other is its *host*. The sieve
// and the index both say where the guests are in these terms.

// A place in a longer string.
pub data Inside { host: u32, offset: u32 }

// The guest is really there.
pub spec fn Inside.has(self, guest: Int, strings: [List<u8>]) -> Bool {
  0 <= guest < strings.size
    and @host < strings.size
    and strings[guest].size < strings[@host].size
    and appears_at(strings[@host], strings[guest], @offset)
}

pub spec fn are_true_hosts(hosts: [Inside?], strings: [List<u8>]) -> Bool {
  hosts.size == strings.size and every guest, host in hosts {
    if host is some(place) { place.has(guest, strings) }
  }
}
