// What a run hands over to be saved.
import ./fall { Fall }
import ./gait { Span }
import ./telemetry { Time }
import ./walk { GoodStride }

pub type Finding = fall(Fall) | good_stride(GoodStride)

pub fn hand_over(take strides: List<GoodStride>, edit findings: List<Finding>) {
  claim adds_only_strides(old findings, findings)
  claim findings.size == old findings.size + old strides.size
  claim every i in old findings.size..findings.size {
    findings[i] is :good_stride(good) and identical(good, (old strides)[i - old findings.size])
  }

  for good in take strides { findings.push(:good_stride(good)) }
}

pub spec fn teaches(findings: [Finding], span: Span) -> Bool {
  any finding in findings { finding is :good_stride(good) and good.span == span }
}

pub spec fn fall_times(findings: [Finding]) -> [Time] {
  findings.filter_map(finding => if finding is :fall(fall) { fall.at } else { none })
}

pub spec fn adds_only_strides(before: [Finding], after: [Finding]) -> Bool {
  before.is_prefix_of(after) and every i in before.size..after.size { after[i] is :good_stride(_) }
}
