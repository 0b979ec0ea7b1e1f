import ../xml/chars

pub type Limit = Size where it >= 1

pub data Options {
  // The listings' element name, without a prefix.
  listing: Text = "hotel",
  // The listings' namespace. None matches any, and an empty one matches only names that have none.
  namespace: Text? = none,
  // A listing whose document would be larger is rejected. This is what bounds the memory in use.
  max_document_bytes: Limit = 1 << 20,
  // The most that a batch's documents add up to.
  max_batch_bytes: Limit = 4 << 20,
  // The most listings in a batch, counting the rejected ones.
  max_batch_listings: Limit = 1000,
  // How many listings may be open inside one another before the outermost is taken to have lost
  // its end tag. A feed that has lost them all is read this many times over.
  max_nesting: Limit = 8,
  // The names, without prefixes, of the ancestors' children that go into each document.
  carry: List<Text> = [],
  // The names, without prefixes, of the ancestors to leave out of each document.
  omit: List<Text> = [],
}
  where is_local_name(listing), "the listing's name must be an XML name without a prefix",
    max_document_bytes <= max_batch_bytes, "a document must fit in a batch",
    carry.all(name => can_carry_or_omit(name, listing)),
    "each name in Carry must be an XML name without a prefix, and not the listings' own",
    omit.all(name => can_carry_or_omit(name, listing)),
    "each name in Omit must be an XML name without a prefix, and not the listings' own"

// Returns the same list for any two options that carry the same set of names.
pub fn Options.carried_names(self) -> List<Text> {
  var names = @carry.sorted()
  names.dedup()
  names
}

pub fn can_carry_or_omit(name: [u8], listing: [u8]) -> Bool {
  is_local_name(name) and name != listing
}

pub fn is_local_name(name: [u8]) -> Bool {
  not name.is_empty() and chars.skip_name(name, 0) == name.size
}
