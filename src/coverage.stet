// Checks that a scan covers the drawing, once everything else about it has been judged.
part of inspection

// `points` are those that were inspected. `limits` has an item for each region, which is none if it
// isn't to be checked.
pub fn Inspection.check_gaps<P: Point>(edit self, drawing: Drawing, points: [P], limits: [Limit?]) {
  // Only verdicts change, and only from a pass to INCOMPLETE.
  claim identical(self, Inspection { ..old self, gaps: @gaps, verdicts: @verdicts })
  claim @verdicts.is_no_kinder_than(old @verdicts)

  // A checked region passes only if each of its sites has a mark within its limit.
  claim every r, limit in limits {
    if limit is some(widest)
        and @verdicts.doubt is none
        and @verdicts.regions.get(r) == some(:passed) {
      any Marks.of_scan(_, _, _, _, _) returned marks {
        gaps.is_covered(drawing, drawing.regions[r], marks, widest)
      }
    }
  }

  if @verdicts.doubt is not none or limits.all(limit => limit is none) { return }

  thicknesses = drawing.thicknesses()
  marks = Marks.of_scan(drawing, thicknesses, points, @alignment.fit.motion, @strays)
  @gaps = List.filled_by(limits.size, r => {
    some(Gaps.of(drawing, thicknesses, drawing.regions[r], marks, try limits[r]))
  })

  @verdicts = @verdicts.with_gaps(@gaps)
}

spec fn Verdicts.is_no_kinder_than(self, before: Verdicts) -> Bool {
  @doubt == before.doubt
    and @regions.size == before.regions.size
    and (every r, judged in @regions {
      judged == before.regions[r] or (judged is :incomplete and before.regions[r] is :passed)
    })
    and (@whole_part is not :passed or before.whole_part is :passed)
}

fn Verdicts.with_gaps(self, found: [Gaps?]) -> Verdicts {
  regions = List.filled_by(@regions.size, r => {
    verdict.judge_gaps(@regions[r], found[r] is some(gaps) and gaps.has_bare)
  })

  Verdicts { doubt: @doubt, whole_part: verdict.judge_part(regions), regions }
}
