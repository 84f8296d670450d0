// The outline of blocks that hide each other, where the sweep would add them up.

import ./profile { Builder, Profile, combine }
import ./spans { Step, all_time, earliest, latest }

// The highest level of the blocks that include a moment, or 0 if there are none.
pub spec fn highest_at(blocks: [Step], moment: Int) -> Int {
  claim result >= 0

  last = blocks.last() else return 0
  max(
    highest_at(blocks[..blocks.size - 1], moment),
    if last.start <= moment < last.end { last.level } else { 0 },
  )
}

// Merges the outlines of the two halves, which takes n log n time however the blocks are nested.
pub fn outline(blocks: [Step]) -> Profile {
  claim every moment in earliest..latest { result.at(moment) == highest_at(blocks, moment) }
  decreases blocks.size

  if blocks.size > 1 {
    half = blocks.size / 2
    prove every moment: Int {
      highest_at(blocks, moment)
        == max(highest_at(blocks[..half], moment), highest_at(blocks[half..], moment))
    }

    return combine(outline(blocks[..half]), outline(blocks[half..]), all_time, (a, b) => max(a, b))
  }

  var builder = Builder.new()
  if blocks is [block] {
    builder.hold(0, block.start)
    builder.hold(block.level, block.end)
  }

  builder.finish(0)
}
