// Lemmas about which readings a region gets.
part of inspection

proof fn readings_of_one_region(region: Int, contacts: [Contact], r: Int) {
  require every each in contacts { each.site.region == region }
  claim readings_on(r, contacts).size == if r == region { contacts.size } else { 0 }
  claim if r == region {
    every i, each in contacts { identical(readings_on(r, contacts)[i], plain_reading(each)) }
  }

  if contacts.size > 0 {
    readings_of_one_region(region, contacts[..contacts.size - 1], r)
  }
}

proof fn readings_of_one_more(region: Int, contacts: [Contact], k: Int) {
  require 0 <= k < contacts.size
  claim identical(
    readings_on(region, contacts[..k + 1]),
    if contacts[k].site.region == region {
      readings_on(region, contacts[..k]) + [plain_reading(contacts[k])]
    } else {
      readings_on(region, contacts[..k])
    },
  )
}
