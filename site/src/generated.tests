// Makes needs and drawings for the tests that try many. Some of those keep the seeds that once
// found a fault, so a change to the order in which the dice are thrown would lose those cases.
import random
import ./rules/arrangement { Arrangement }
import ./rules/blocks { Block }
import ./rules/geometry { Rect }
import ./rules/needs { Needs, Setting }

// The slider's value when it's `amount` steps out of `steps` along.
pub fn scaled(setting: Setting, amount: u8, steps: Int = 255) -> Int {
  setting.least + (setting.most - setting.least) * amount / steps
}

pub fn set_at_random(edit wanted: Needs, setting: Setting, edit dice: random.Rng) {
  wanted.set(setting, setting.least + dice.below(setting.most - setting.least + 1))
}

pub fn shuffle_priorities(edit wanted: Needs, edit dice: random.Rng) {
  var order: List<Block> = wanted.priorities
  dice.shuffle(edit order)
  wanted.priorities = order
}

// Each stroke draws some block anywhere on the screen, at any size.
pub fn draw_at_random(edit plan: Arrangement, strokes: Int, edit dice: random.Rng) {
  for _ in 0..strokes {
    (x, y) = (dice.below(plan.width), dice.below(plan.height))
    rect = Rect(x, y, 1 + dice.below(plan.width - x), 1 + dice.below(plan.height - y))
    plan.draw(Block.all[dice.below(Block.all.size)], dice.below(2) == 0, rect)
  }
}
