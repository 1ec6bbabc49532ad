// A rule that follows from the claims on the plan, the notices and the report together.
part of report

import ../design { Member, Wishes }
import ../fit { Sizes }
import ../motif { Motif, background }
import ../notices { Notice }

// The maker is told if her bracelet has none of the background, whether or not she painted any.
pub proof fn missing_background_is_told(
  painting: Motif,
  set: Sizes,
  wishes: Wishes,
  plan: Design,
  repaints: [Repaint],
  member: Member,
) {
  require design.plan(painting, set, wishes) returns planned and planned == plan
  require plan.members.has(member), not member.bracelet.beads().has(background)

  // `printed_lines` makes these calls itself, so they return whenever it does.
  require notices.find(plan, repaints) returns _, wording.summary(plan, repaints) returns _
  claim if printed_lines(plan, repaints) returns lines {
    lines.has("  {Notice.no_background.line(plan.motif)}")
      or lines.has("  {Notice.lost(background).line(plan.motif)}")
  }

  prove notices.lacks_background(plan)
    or sequence.is_lost(background, plan.demands, plan.sequence())

  found = notices.find(plan, repaints)
  prove found.has(:no_background) or found.has(:lost(background))
}
