// What makes an assignment of tiles valid. Its choices are each category's tile, as an index into a
// list of darknesses.
import ./order { Step }

// Each category has a tile of its own, and each step leads to a darker one.
pub spec fn is_valid(choices: [Int], levels: [Int], steps: [Step]) -> Bool {
  are_apart(choices, levels.size) and every step in steps {
    step.lighter < choices.size
      and step.darker < choices.size
      and levels[choices[step.lighter]] < levels[choices[step.darker]]
  }
}

pub spec fn are_apart(choices: [Int], tile_count: Int) -> Bool {
  (every choice in choices { 0 <= choice < tile_count }) and every j in 0..choices.size {
    every i in 0..j { choices[i] != choices[j] }
  }
}

// Each category that has a tile to keep has that one.
pub spec fn keeps(choices: [Int], kept: [Int?]) -> Bool {
  choices.size == kept.size and every category in 0..kept.size {
    kept[category] is none or kept[category] == choices[category]
  }
}

// The choices after a category takes a tile. If another had it, the two trade.
pub spec fn is_after_giving(after: [Int], before: [Int], category: Int, to: Int) -> Bool {
  0 <= category < before.size and after.size == before.size and every each in 0..before.size {
    after[each]
      == if each == category {
        to
      } else if before[each] == to {
        before[category]
      } else {
        before[each]
      }
  }
}
