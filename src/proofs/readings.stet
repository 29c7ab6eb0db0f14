// Lemmas about which readings a region gets.
part of inspection

proof fn readings_of_one_region(region: Int, contacts: [Contact], r: Int) {
  require every each in contacts { each.site.region == region }
  claim readings_on(r, contacts).size == if r == region { contacts.size } else { 0 }
  claim if r == region {
    every i, each in contacts { identical(readings_on(r, contacts)[i], plain_reading(each)) }
  }

  if contacts.size > 0 {
    readings_of_one_region(region, contacts[..contacts.size - 1], r)
  }
}

proof fn readings_of_both(region: Int, first: [Contact], second: [Contact]) {
  claim identical(
    readings_on(region, first + second),
    readings_on(region, first) + readings_on(region, second),
  )

  if second.size > 0 { readings_of_both(region, first, second[..second.size - 1]) }
}

proof fn readings_are_counted(region: Int, contacts: [Contact]) {
  claim readings_on(region, contacts).size == contacts.count(each => each.site.region == region)
  claim readings_on(region, contacts).count(each => each.is_on_surface)
    == count_on(region, contacts)

  if contacts.size > 0 { readings_are_counted(region, contacts[..contacts.size - 1]) }
}

proof fn readings_are_the_contacts(region: Int, contacts: [Contact]) {
  claim every each in contacts {
    if each.site.region == region {
      any reading in readings_on(region, contacts) {
        reading.deviation == rounded(each.deviation())
      }
    }
  }

  claim every reading in readings_on(region, contacts) {
    any each in contacts {
      each.site.region == region and reading.deviation == rounded(each.deviation())
    }
  }

  if contacts.size > 0 {
    readings_are_the_contacts(region, contacts[..contacts.size - 1])
  }
}

proof fn rounding_hides_little(deviation: F64, tolerance: units.Tolerance) {
  require can_round(deviation) and -tolerance <= rounded(deviation) <= tolerance
  claim is_about_within(deviation, tolerance)

  if tolerance > 1_000_000 { return }
  prove (deviation * 10.0).round().to_int() == some(rounded(deviation).units)
  prove (deviation * 10.0).abs() <= 2e7
  prove deviation.abs() <= 2e7
}
