// What she's looking at while she arranges.
import ../rules/layout
import ../rules/situation { Situation }
import ./workspace

const sample_guests = 10

pub var showing = Situation.presentation

pub live preview = layout.lay_out(workspace.plan, workspace.wanted, @showing.sample(sample_guests))

pub fn show(chosen: Situation) { @showing = chosen }
