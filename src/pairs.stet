// Splits the numbers below a count into pairs. No change can leave one out or use one twice.
must not panic

pub spec fn is_pairing(partners: [Size]) -> Bool {
  every one, other in partners {
    other < partners.size and other != one and partners[other] == one
  }
}

pub type Pairs { pub readonly partners: List<Size> }
  claim is_pairing(@partners)

// Pairs 0 with 1, 2 with 3, and so on.
pub fn Pairs.in_order(count: Size) -> Pairs {
  require count % 2 == 0
  claim result.partners.size == count

  Pairs { partners: List.filled_by(count, one => if one % 2 == 0 { one + 1 } else { one - 1 }) }
}

// Makes these two a pair, and their old partners another.
pub fn Pairs.join(edit self, one: Size, other: Size) {
  require one != other and one < @partners.size and other < @partners.size
  claim @partners.size == old @partners.size and @partners[one] == other

  (left_by_one, left_by_other) = (@partners[one], @partners[other])
  @partners[left_by_one] = left_by_other
  @partners[left_by_other] = left_by_one
  @partners[one] = other
  @partners[other] = one
}
