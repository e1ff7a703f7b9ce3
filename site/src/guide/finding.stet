// What she's told when she has asked for a layout.
import ../rules/blocks { Block }
import ../rules/conflict { Remedy }
import ../rules/finder { Found }
import ../rules/grants { Grant }
import ../rules/needs { Needs }

// `offers` is none if the screen has no limits left.
pub data Finding { message: Text, offers: List<Remedy>? = none }

pub const already_works = Finding {
  message: "This screen already works for you, so nothing was changed.",
}

pub fn of(found: Found, wanted: Needs, has_limits: Bool) -> Finding {
  anchors = if found.has_moved {
    "The interpreter and captions moved."
  } else {
    "The interpreter and captions stayed where they were."
  }

  var others = wanted.priorities.filter_map(block => setback(block, found.grants.of(block)))
  if others.is_empty() {
    others.push("The slides, speaker and gallery have their own places.")
  }

  Finding {
    message: "{anchors} {others.join(" ")}",
    offers: if has_limits { finder.offers(found.plan, wanted) } else { none },
  }
}

fn setback(block: Block, grant: Grant) -> Text? {
  name = block.label.lower_ascii()
  match (grant, block) {
    (:own, _) => none
    (:with_partner, :slides) =>
      "The slides share the second interpreter's place, and give way in a handover."
    (:with_partner, _) =>
      "The {name} shares the second interpreter's place, and gives way in a handover."
    (:left_out, :slides) => "The slides are left out."
    (:left_out, _) => "The {name} is left out."
  }
}
