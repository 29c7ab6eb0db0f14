// Reads the values of `--max-gap`, and gives each region its limit.
import ./gaps { Limit }

// With no region, it's for all those that have no limit of their own.
pub data MaxGap { region: Text?, limit: Limit }

// Reads UM or REGION=UM. A region's name may have an = of its own.
pub fn MaxGap.read(text: Str) -> MaxGap? {
  (before, after) = text.cut_last('=')
  limit = try Limit.of(try (after else before).parse_digits(10))
  MaxGap { region: if after is none { none } else { before }, limit }
}

// It's none if the region isn't to be checked.
pub fn limit_for(region: Str, given: [MaxGap]) -> Limit? {
  own = given.last_where(each => each.region is some(name) and name == region)
  (own else given.last_where(each => each.region is none))?.limit
}
