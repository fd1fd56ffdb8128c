// Sampling plans, and the verdict that a plan gives for what an inspector finds.
part proofs/plan

pub type Verdict = accept | sample_again | reject

// One sample. `accept` and `reject` count the defective parts in this sample and any before it.
pub data Stage {
  size: Size,
  accept: Int,   // Accept with this many or fewer. It's -1 if the stage can't accept.
  reject: Size,  // Reject with this many or more.
} where size >= 1, -1 <= accept < reject

pub data Plan { first: Stage, second: Stage? = none } where is_plan(first, second)

// Findings that the plan can't have produced.
pub type BadFindings = more_than_sampled | no_second_sample

// A stage that always accepts or rejects.
pub fn Stage.final(size: Size, accept: Size) -> Stage { Stage { size, accept, reject: accept + 1 } }

pub fn Stage.is_final(self) -> Bool { @reject == @accept + 1 }

pub fn Stage.verdict(self, found: Int) -> Verdict {
  // Each count meets exactly one of the three conditions.
  claim (result is :accept) == (found <= @accept)
  claim (result is :sample_again) == (@accept < found < @reject)
  claim (result is :reject) == (found >= @reject)

  if found <= @accept { :accept } else if found >= @reject { :reject } else { :sample_again }
}

// The last stage has to decide, and to allow both outcomes. A stage before it has to leave some
// counts open, but none that are already too many for the last stage.
pub fn is_plan(first: Stage, second: Stage?) -> Bool {
  some(last) = second else return first.is_final() and 0 <= first.accept < first.size
  not first.is_final()
    and first.reject <= first.size + 1
    and first.reject <= last.reject
    and last.is_final()
    and last.accept < first.size + last.size
}

pub fn Plan.second_size(self) -> Size {
  claim if @second is some(last) { result == last.size } else { result == 0 }

  @second?.size else 0
}

// The most parts that the plan can ask for.
pub fn Plan.total_size(self) -> Int {
  claim result - @first.size == if @second is some(last) { last.size } else { 0 }

  @first.size + @second_size()
}

// The stage that has to decide. Its numbers count the defective parts of all the samples.
pub fn Plan.last_stage(self) -> Stage {
  claim if @second is some(last) { result == last } else { result == @first }

  @second else @first
}

// Whether the lot is accepted in the end, if the samples hold these numbers of defective parts.
pub spec fn Plan.accepts(self, in_first: Int, in_second: Int) -> Bool {
  in_first <= @first.accept
    or (in_first < @first.reject and @second is some(last) and in_first + in_second <= last.accept)
}

// `in_second` counts the second sample alone, and is none until that has been tested.
pub fn Plan.verdict(self, in_first: Size, in_second: Size?) -> Verdict {
  spec is_unsure = @first.accept < in_first < @first.reject

  // Every possible finding gets a verdict, and nothing else does.
  claim succeeds
    == (in_first <= @first.size
      and (in_second is none or (is_unsure and (in_second else 0) <= @second_size())))

  // It asks for another sample only once, and only if the plan has one.
  claim if succeeds {
    (result is :sample_again) == (is_unsure and in_second is none)
  }

  claim if succeeds and result is :sample_again { @second is not none }
  claim if succeeds and result is not :sample_again {
    (result is :accept) == @accepts(in_first, in_second else 0)
  }

  if in_first > @first.size { fail BadFindings.more_than_sampled }
  early = @first.verdict(in_first)
  more = in_second else return early
  (:sample_again, some(last)) = (early, @second) else fail BadFindings.no_second_sample
  if more > last.size { fail BadFindings.more_than_sampled }
  last.verdict(in_first + more)
}
