// Checks that a scan covers the drawing, once everything else about it has been judged.
part of inspection

// `points` are those that were inspected. `limits` has an item for each region, which is none if it
// isn't to be checked.
pub fn Inspection.check_gaps<P: Point>(edit self, drawing: Drawing, points: [P], limits: [Limit?]) {
  // Only verdicts change, and only from a pass to INCOMPLETE.
  claim identical(self, Inspection { ..old self, gaps: @gaps, verdicts: @verdicts })
  claim @verdicts.is_no_kinder_than(old @verdicts)

  // A checked region passes only if each of its sites has one of this scan's marks within its
  // limit.
  claim every r, limit in limits {
    if limit is some(widest) and @verdicts.regions.get(r) == some(:passed) {
      any Marks.of_scan(drawn, _, _, motion, skipped) returned marks {
        identical(drawn, drawing)
          and identical(motion, @alignment.fit.motion)
          and identical(skipped, @strays)
          and gaps.is_covered(drawing, drawing.regions[r], marks, widest)
      }
    }
  }

  // A region that isn't checked keeps its verdict.
  claim every r, limit in limits {
    limit is not none or @verdicts.regions.get(r) == (old @verdicts).regions.get(r)
  }

  if @verdicts.doubt is not none or limits.all(limit => limit is none) { return }

  thicknesses = drawing.thicknesses()
  marks = Marks.of_scan(drawing, thicknesses, points, @alignment.fit.motion, @strays)
  @gaps = List.filled_by(limits.size, r => {
    some(Gaps.of(drawing, thicknesses, drawing.regions[r], marks, try limits[r]))
  })

  @verdicts = @verdicts.with_gaps(@gaps)
}

spec fn Verdicts.is_no_kinder_than(self, before: Verdicts) -> Bool {
  @doubt == before.doubt
    and @regions.size == before.regions.size
    and (every r, judged in @regions {
      judged == before.regions[r] or (judged is :incomplete and before.regions[r] is :passed)
    })
    and (@whole_part is not :passed or before.whole_part is :passed)
}

fn Verdicts.with_gaps(self, found: [Gaps?]) -> Verdicts {
  regions = List.filled_by(@regions.size, r => {
    verdict.judge_gaps(@regions[r], found[r] is some(gaps) and gaps.has_bare)
  })

  Verdicts { doubt: @doubt, whole_part: verdict.judge_part(regions), regions }
}
