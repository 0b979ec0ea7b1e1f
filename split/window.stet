// The part of the feed that's in memory. Its methods take offsets in the feed.

import ./feed { Feed }

pub type Window {
  pub readonly start: Size,
  bytes: List<u8> = [],
  pub readonly feed: ProofOnly<Feed>,
}
  claim @feed.has(@start, @feed.end()) and @bytes == @feed.slice(@start, @feed.end())

pub fn Window.new(start: Size) -> Window {
  Window { start, feed: proof_only(Feed { start, bytes: [] }) }
}

pub fn Window.end(self) -> Int { @start + @bytes.size }

pub spec fn Window.has(self, from: Int, to: Int) -> Bool {
  @start <= from <= to <= @start + @bytes.size
}

pub fn Window.slice(self, from: Int, to: Int) -> [u8] { @bytes[from - @start..to - @start] }

pub fn Window.rest(self, from: Int) -> [u8] { @bytes[from - @start..] }

// Adds the feed's next bytes, and may forget those before `needed_from`.
pub fn Window.push(edit self, more: [u8], needed_from: Int) {
  require @start <= needed_from <= @end()
  claim @start <= needed_from and @end() == old @end() + more.size
  claim @rest(needed_from) == (old self).rest(needed_from) + more
  claim @feed == (old @feed).followed_by(more)

  // Waiting until half can go keeps the cost of moving the rest in proportion to the feed's size.
  unneeded = needed_from - @start
  if unneeded >= @bytes.size - unneeded {
    @bytes.remove_range(0, unneeded)
    @start = needed_from
  }

  @bytes.extend(more)
  @feed = proof_only(@feed.followed_by(more))
}
